import sim
import system { FakeDisk }
import ./moments
import ./plant { Plant }
import ./referee { Referee }
import ./report
import ./samples { at_address, drive, ip, options, register_file, socket }
import ./simulator { Delays }
import ./tracing { Tracer }
import ./wire { Wire }

with Wire = refereed(real_cells([1, 2]))
with Fs, Disk, FileInfo, FileControl = FakeDisk.new()

const cell_size = 4
const delay = 100ms  // How long a request takes, in the tests that use Delays.
const requests_per_cell = moments.last_request(cell_size)

// Cancels fall this far apart, so that each request meets at least one.
const cancel_step = 70ms

fn real_cell(n: u16) -> plant.Network {
  plant.Network { name: "cell {n}", delay_ms: delay.ms(), devices: samples.cell_devices("{n}") }
}

// Cell n's addresses start at ip(n * 10), and its serial numbers end with n.
fn drawn_cells(cells: [u16]) -> Drawing {
  Drawing { networks: cells.map(n => samples.drawn_cell("cell {n}", n * 10)) }
}

fn real_cells(cells: [u16]) -> Plant { Plant { networks: cells.map(real_cell) } }

fn refereed(real: Plant) -> Referee { Referee(drawn_cells([1, 2, 3, 4, 5]), real) }

// The cell as it should end up: each device has its address, and every port is open.
fn finished_cell(n: u16) -> plant.Network {
  var cell = real_cell(n)
  for at, edit device in cell.devices { device.address = ip(n * 10 + u16(at)) }
  cell
}

fn time_to_configure(cells: [u16]) -> Duration {
  with Wire = refereed(real_cells(cells)) {
    start = Clock.monotonic()
    with Wire = Delays(real_cells(cells)) { _ = run(drawn_cells(cells), options()) }
    expect Wire.plant().networks == cells.map(finished_cell)
    Clock.monotonic() - start
  }
}

test "a run's requests come in the order that moments.tests says" {
  _ = run(drawn_cells([1]), options())
  requests = Wire.send.calls.map(call => call.args.request)
  expect requests.size == requests_per_cell
  for at, device in real_cell(1).devices {
    request = requests[moments.assignment(at + 1, cell_size) - 1]
    expect request is :assign(serial, _) and serial == device.serial
  }
}

test "four networks take about as long as one" {
  sim.set_max_delay(0ms)
  expect time_to_configure([2, 3, 4, 5]) < time_to_configure([1]) + 500ms
}

test "networks share the register in any order" with Wire = refereed(real_cells([1, 2, 3])) {
  _ = simulate(only: [], () => run(drawn_cells([1, 2, 3]), options()))
  expect Wire.plant().networks == [finished_cell(1), finished_cell(2), finished_cell(3)]
  expect register.note_in_file(register_file, []).entries.size == 12
}

test "a network that doesn't answer stops alone" with Wire = refereed(real_cells([2])) {
  results = run(drawn_cells([1, 2]), options())
  expect results[0].stop == :no_answer and results[1].stop is none
  expect results[0].findings.all(finding => finding.outcome is :not_reached)
  expect Wire.plant().networks == [finished_cell(2)]
}

test "an address that's hidden behind a closed port on another network isn't given out" {
  var real = real_cells([1, 2])
  real.networks[1].devices[0].closed = [3]
  real.networks[1].devices[3].address = ip(10)
  with Wire = refereed(real) {
    results = run(drawn_cells([1, 2]), options())
    expect results[0].findings[0].outcome is :taken(_, "C2")
  }
}

test "a replacement doesn't get the old device's address" with Wire = refereed(real_cells([1])) {
  _ = run(drawn_cells([1]), options())
  var real = Wire.plant()
  real.networks[0].devices[3] = drive("new", socket("S1", 3))
  Wire.rebuild(real)

  expect run(drawn_cells([1]), options())[0].findings[3].outcome is :taken(_, "C1")
  expect Wire.plant() == real
}

test "a configured device behind a refused one is found in its place" {
  var real = real_cells([1])
  real.networks[0].devices[1].model = "sensor"
  real.networks[0].devices[2].address = ip(12)
  with Wire = refereed(real) {
    ended = run(drawn_cells([1]), options())[0]
    expect ended.findings[2].outcome is :kept(found) and found.serial == "B1"
    expect ended.unplaced.is_empty()
  }
}

test "a configured device behind a shared place is listed" {
  var real = real_cells([1])
  edit devices = real.networks[0].devices
  devices.insert(1, samples.hub("H", socket("S1", 2)))
  devices[2].on = socket("H", 2)
  devices[3].address = ip(12)
  devices[4].on = socket("H", 3)
  with Wire = refereed(real) {
    expect run(drawn_cells([1]), options())[0].unplaced.map(found => found.identity.serial)
      == ["B1"]
  }
}

// What has to hold after a run on cells 1 and 2, however it ended.
fn check_then_finish(results: [NetworkResult]) {
  for at, cell in Wire.plant().networks {
    finished = finished_cell(u16(at + 1))
    if results[at].stop is none { expect cell == finished }
    for index, device in cell.devices {
      expect device.address is none or device.address == finished.devices[index].address
    }
  }

  expect run(drawn_cells([1, 2]), options()).all(again => again.stop is none)
  expect Wire.plant().networks == [finished_cell(1), finished_cell(2)]
}

test "whatever is lost or late, no address is wrong, and another run finishes the job" {
  check_then_finish(simulate(() => run(drawn_cells([1, 2]), options())))
}

test "whatever is lost or late, a look gives no address, and another run finishes the job" {
  results = simulate(() => run(drawn_cells([1, 2]), options(is_look: true)))
  expect Wire.devices().all(device => device.address is none) and not io.exists(register_file)
  for ended in results {
    expect ended.findings.all(finding => (finding.outcome is :ready(_)) == (ended.stop is none))
  }

  expect run(drawn_cells([1, 2]), options()).all(again => again.stop is none)
  expect Wire.plant().networks == [finished_cell(1), finished_cell(2)]
}

test "an assignment that arrives late still finds its device alone" {
  first_assignment = moments.assignment(1, cell_size)
  fault = "late_request(Wire.send, {first_assignment}, 1001ms)"
  results = simulate(replay: fault, () => run(drawn_cells([1]), options()))
  expect results[0].stop == :no_answer and Wire.devices()[0].address == ip(10)
}

test "a run that's canceled opens the ports again" {
  all_named = delay * moments.assignment(cell_size, cell_size)
  results = with Wire = Delays(real_cells([1, 2])) {
    tasks.limit_waits(
      moments.each_before(all_named, cancel_step),
      () => run(drawn_cells([1, 2]), options()),
    )
  }

  expect results.all(ended => ended.stop == :interrupted)
  expect Wire.devices().all(device => device.closed.is_empty())
  check_then_finish(results)
}

test "whatever fails, a device's address doesn't pass to its replacement"
    with Wire = refereed(real_cells([1])) {
  simulate(() => sim.with_crashes(() => {
    // The real simulator ends with the process, so no request lives on into the next run. This
    // one survives a crash, so the last run's requests need time to arrive.
    _ = tasks.sleep(10m)
    _ = run(drawn_cells([1]), options())
  }))

  Disk.restart(Sim.below(9))

  had_address = Wire.devices()[3].address is not none
  var real = Wire.plant()
  real.networks[0].devices[3] = drive("new", socket("S1", 3))
  Wire.rebuild(real)
  _ = run(drawn_cells([1]), options())
  if had_address { expect Wire.devices()[3].address is none }
}

fn requests_on_cell_1() -> Int { Wire.send.calls.count(call => call.args.network == "cell 1") }

// Spoils the answer to one request on cell 1. That request still takes effect.
data Spoiler { spoiled: Int, is_garbled: Bool }

Spoiler is Wire {
  fn send(self, network: Str, request: wire.Request) -> Wire.send {
    answer = Wire.send(network, request)
    if network != "cell 1" or requests_on_cell_1() != @spoiled { return answer }
    if not @is_garbled { return :no_reply }
    if answer is :reply(:done) { :reply(:sight(:nobody)) } else { :reply(:done) }
  }
}

test "a missing or garbled answer to any request stops that network, and only that one" {
  spoiled = each(1..=requests_per_cell)
  results = with Wire = Spoiler { spoiled, is_garbled: each(false, true) } {
    run(drawn_cells([1, 2]), options())
  }

  expect results[0].stop == :no_answer and results[1].stop is none
  expect requests_on_cell_1() == spoiled
  check_then_finish(results)
}

// Cell 1, whose switch already has its address, and a spare port that somebody closed.
fn with_closed_port() -> Referee {
  var real = real_cells([1])
  real.networks[0].devices[0].address = ip(10)
  real.networks[0].devices[0].closed = [5]
  refereed(real)
}

// A switch that's already configured takes seven more than a fresh one.
const requests_with_closed_port = requests_per_cell + 7

fn is_opening_reported(results: [NetworkResult]) -> Bool {
  report.text(results, options()).contains("\nOpened S1:5, which was closed.\n\n")
}

test "an opened port is reported, whichever later request gets no answer"
    with Wire = with_closed_port() {
  spoiled = each(2..=requests_with_closed_port)
  results = with Wire = Spoiler { spoiled, is_garbled: false } { run(drawn_cells([1]), options()) }
  expect results[0].stop == :no_answer and is_opening_reported(results)
}

test "an opened port is reported, whenever the run is canceled" with Wire = with_closed_port() {
  past_the_end = delay * (requests_with_closed_port + 1)
  results = with Wire = Delays(real_cells([1])) {
    tasks.limit_waits(
      moments.each_before(past_the_end, cancel_step),
      () => run(drawn_cells([1]), options()),
    )
  }

  expect is_opening_reported(results) == Wire.devices()[0].closed.is_empty()
}

test "an opened port is reported if the register can't be saved" with Wire = with_closed_port() {
  Disk.free_bytes = 0
  results = run(drawn_cells([1]), options())
  expect results[0].stop is some(:register_failed(_)) and is_opening_reported(results)
}

test "an opened port is listed once, by serial number as text and then by port number" {
  var real = real_cells([1])
  edit devices = real.networks[0].devices
  devices[0] = plant.Device { ..at_address(devices[0], 10), ports: 12, closed: [10, 5, 10, 2] }
  for (serial, port) in [("X9", 6), ("X10", 7)] {
    spare = at_address(drive(Name(serial), socket("S1", port)), u16(90 + port))
    devices.push(plant.Device { ..spare, closed: [2] })
  }

  with Wire = refereed(real) {
    opened = run(drawn_cells([1]), options())[0].opened
    expect opened.map(port => "{port.device}:{port.port}").join(" ") == "S1:2 S1:5 S1:10 X10:2 X9:2"
  }
}

// One drive is behind a refused device, and two share a port through an unmanaged switch.
test "whatever is lost or late, a miswired plant gets no wrong address" {
  var real = real_cells([1])
  edit devices = real.networks[0].devices
  devices[1].model = "sensor"
  devices.insert(3, samples.hub("H", socket("S1", 3)))
  devices[4].on = socket("H", 2)
  devices.push(at_address(drive("D", socket("H", 3)), 99))

  var finished = copy real
  finished.networks[0].devices[0].address = ip(10)
  with Wire = refereed(real) {
    results = simulate(() => run(drawn_cells([1]), options()))
    if results[0].stop is none { expect Wire.plant() == finished }
    expect run(drawn_cells([1]), options())[0].stop is none and Wire.plant() == finished
  }
}

test "no address is given until all of a network has been seen" {
  _ = run(drawn_cells([1]), options())
  requests = Wire.send.calls.map(call => call.args.request)
  first = requests.find_where(request => request is :assign(_, _)) else panic("none was given")
  expect requests[..first].count(request => request is :keep_quiet(_)) == 4
}

// Puts another drive in the place of B1, once the first pass is over.
data Fitter {}

Fitter is Wire {
  fn send(self, network: Str, request: wire.Request) -> Wire.send {
    if request is :assign("S1", _) {
      var real = Wire.plant()
      real.networks[0].devices[2].serial = "new"
      Wire.rebuild(real)
    }

    Wire.send(network, request)
  }
}

test "a device that's replaced after it was seen stops its network" {
  results = with Wire = Fitter {} { run(drawn_cells([1]), options()) }
  expect results[0].stop == :wiring_changed
  expect Wire.devices()[..4].map(device => device.address) == [ip(10), ip(11), none, none]
  expect results[0].findings[2..].all(finding => finding.outcome is :not_reached)
  expect Wire.devices().all(device => device.closed.is_empty())
}

// Standard error, with a reader that stops for a minute at one line. No task runs meanwhile.
shared type StalledLog { lines_to_go: Int }

StalledLog is Log {
  forward record, is_enabled

  fn line(edit self, _line: LogLine) {
    @lines_to_go -= 1
    if @lines_to_go == 0 { sim.block_core(1m) }
  }
}

// Three to open every port, two to isolate, two for the switch, and four for each drive.
const changes_per_cell = 19

test "whichever line of the log has to wait for its reader, every network is finished" {
  with Log = StalledLog { lines_to_go: each(1..=2 * changes_per_cell) } {
    results = with Wire = Delays(real_cells([1, 2])), Wire = Tracer { is_on: true } {
      run(drawn_cells([1, 2]), options())
    }

    expect Log.line.calls.size == 2 * changes_per_cell
    expect results.all(ended => ended.stop is none)
    expect Wire.plant().networks == [finished_cell(1), finished_cell(2)]
  }
}

// Cell 2 is in production. Its switch has the address that's drawn for cell 1's fan, and a port
// that somebody closed, and its drives are fresh.
fn beside_production() -> Plant {
  var real = real_cells([1, 2])
  real.networks[1].devices[0].address = ip(13)
  real.networks[1].devices[0].closed = [3]
  real
}

fn refereed_on_cell_1(real: Plant) -> Referee {
  var referee = refereed(real)
  referee.restrict("cell 1")
  referee
}

test "an address that's in use on another network isn't given out on the named one"
    with Wire = refereed_on_cell_1(beside_production()) {
  is_look = each(false, true)
  [ended] = run(drawn_cells([1, 2]), options(is_look, only: "cell 1")) else panic("one was named")
  expect ended.name == "cell 1" and ended.findings[3].outcome is :taken(_, "S2")
  expect Wire.plant().networks[1] == beside_production().networks[1]
  expect io.exists(register_file) != is_look
}

test "another network that doesn't answer holds the named one up only once" {
  sim.set_max_delay(0ms)
  var real = real_cells([1, 2, 3, 4])
  for edit other in real.networks[1..] { other.delay_ms = 9000 }
  with Wire = refereed_on_cell_1(real) {
    start = Clock.monotonic()
    results = with Wire = Delays(real) { run(drawn_cells([1, 2, 3, 4]), options(only: "cell 1")) }
    expect results.size == 1 and Wire.plant().networks[0] == finished_cell(1)
    expect Clock.monotonic() - start <= wire.time_limit + delay * requests_per_cell
  }
}

test "whatever is lost or late, a run on one network leaves the other as it was" {
  var real = beside_production()
  real.networks[1].devices[0].address = ip(20)
  with Wire = refereed_on_cell_1(real) {
    results = simulate(() => run(drawn_cells([1, 2]), options(only: "cell 1")))
    if results[0].stop is none { expect Wire.plant().networks[0] == finished_cell(1) }
    expect run(drawn_cells([1, 2]), options(only: "cell 1"))[0].stop is none
    expect Wire.plant().networks == [finished_cell(1), real.networks[1]]
  }
}

test "a run on one network that's canceled opens the ports of just that one"
    with Wire = refereed_on_cell_1(beside_production()) {
  // Cell 2's roll call comes first, and the fan is refused, so the third device is named last.
  all_named = delay * (1 + moments.assignment(3, cell_size))
  cancel_at = moments.each_before(all_named, cancel_step)
  results = with Wire = Delays(beside_production()) {
    tasks.limit_waits(cancel_at, () => run(drawn_cells([1, 2]), options(only: "cell 1")))
  }

  expect results.size == 1 and results[0].stop == :interrupted
  expect Wire.plant().networks[0].devices.all(device => device.closed.is_empty())
  expect Wire.plant().networks[1] == beside_production().networks[1]
}
