// Compares whole runs on generated plants with a model that looks straight at the real cables.
import io
import system { FakeDisk }
import ./commission { NetworkResult }
import ./drawing { Drawing }
import ./judging { Outcome }
import ./plant { Device, Plant }
import ./referee { Referee, is_in_sight, is_reachable }
import ./register { Entry }
import ./report
import ./samples { drawn, drive, ip, line, options, register_file, socket }
import ./sites { Change, Changes, Layout, Layouts, Site, Step, Visits, max_ports }
import ./walk { Finding }
import ./wire { Identity, Station, Wire }
import ./wiring { Name, PortNumber, Socket }

with Fs, Disk, FileInfo, FileControl = FakeDisk.new()

// What the plant and the register should be after each run.
type Model { real: Plant, bound: List<Entry> = [] }

// The devices that answer on a cable, looking through unmanaged switches.
fn occupants(devices: [Device], on: Socket?) -> List<Device> {
  device = devices.first_where(found => found.on == on) else return []
  if device.closed.has(device.uplink) { return [] }
  if not device.is_unmanaged { return [device] }
  devices
    .filter(other => other.on?.device == device.serial)
    .flat_map(other => { occupants(devices, other.on) })
}

fn identity(device: Device) -> Identity { Identity { serial: device.serial, model: device.model } }

fn stations(devices: [Device]) -> List<Station> {
  devices.filter(device => is_reachable(devices, device)).filter_map(device => {
    Station { identity: identity(device), address: try device.address }
  })
}

fn with_ports_open(devices: [Device]) -> List<Device> {
  devices.map(device => Device {
    ..device,
    closed: if is_reachable(devices, device) { [] } else { device.closed },
  })
}

fn Model.devices(self, network: Str) -> List<Device>? {
  @real.networks.first_where(found => found.name == network)?.devices
}

fn Model.outcome(self, devices: [Device], on: Socket?, wanted: drawing.Device?) -> Outcome {
  if on is not none and devices.all(device => device.on != on) { return :missing }
  found = occupants(devices, on)
  [device] = found else return if found.is_empty() { :silent } else { :crowded }
  plan = wanted else return :extra(identity(device))
  if device.model != plan.model { return :wrong_type(identity(device)) }
  if device.address is none and device.uplink != plan.uplink {
    return :wrong_uplink(identity(device), device.uplink, plan.uplink)
  }

  if device.address is some(address) and address != plan.address {
    return :wrong_address(Station { identity: identity(device), address })
  }

  for entry in @bound {
    if entry.address == plan.address and entry.serial != device.serial {
      return :taken(identity(device), entry.serial)
    }
  }

  if device.address is none { :assigned(identity(device)) } else { :kept(identity(device)) }
}

// A real chain whose length isn't that of the chain that's drawn in its place.
data WrongChain { real: List<Device>, drawn_length: Int }

// The device that follows this one in its drawn chain.
fn drawn_next(plan: drawing.Network, device: drawing.Device) -> drawing.Device? {
  [next] = plan.devices.filter(other => other.on?.device == device.name) else return none
  if next.model == device.model { next } else { none }
}

fn drawn_length(plan: drawing.Network, first: drawing.Device) -> Int {
  1 + if drawn_next(plan, first) is some(next) { drawn_length(plan, next) } else { 0 }
}

fn real_chain(devices: [Device], first: Device) -> List<Device> {
  [cable] = devices.filter(other => other.on?.device == first.serial) else return [first]
  [next] = occupants(devices, cable.on) else return [first]
  if next.model == first.model { [first] + real_chain(devices, next) } else { [first] }
}

// Whether a chain is taken to start with `device`, in `wanted`'s place. Either the drawn one starts
// there, or it was taken to start one place earlier, at a device of its type with over two ports.
fn is_start(
  plan: drawing.Network,
  devices: [Device],
  wanted: drawing.Device,
  device: Device,
) -> Bool {
  earlier = plan.devices.first_where(other => drawn_next(plan, other) == wanted) else return true
  on = referee.managed_port(devices, device) else panic("it's at the computer")
  parent = devices.first_where(other => other.serial == on.device) else panic("it's on nothing")
  parent.model == earlier.model and parent.ports > 2 and is_start(plan, devices, earlier, parent)
}

// The chain that starts with `device`, in `wanted`'s place, if it's counted and comes out wrong.
fn wrong_chain(
  plan: drawing.Network,
  devices: [Device],
  wanted: drawing.Device?,
  device: Device,
) -> WrongChain? {
  first = try wanted
  if not is_start(plan, devices, first, device) { return none }
  if device.ports > 2 or device.model != first.model { return none }
  chain = WrongChain { real: real_chain(devices, device), drawn_length: drawn_length(plan, first) }
  if chain.real.size == chain.drawn_length { none } else { chain }
}

// The findings for one place and all that's behind it. `on` is the real port, and `shown` is the
// same port as the report calls it. `refused` has the devices on the way there that are neither
// assigned nor already configured, and `chains_above` has the wrong chains that start on that way.
fn Model.findings(
  self,
  plan: drawing.Network,
  devices: [Device],
  on: Socket?,
  shown: Socket?,
  wanted: drawing.Device?,
  refused: [Name],
  chains_above: [WrongChain],
) -> List<Finding> {
  var outcome = @outcome(devices, on, wanted)
  [device] = occupants(devices, on) else return [Finding { on: shown, drawn: wanted, outcome }]
  var chains: List<WrongChain> = copy chains_above
  if wrong_chain(plan, devices, wanted, device) is some(chain) { chains.push(chain) }
  if outcome is :assigned(_)
      and chains.first_where(found => found.real.has(device)) is some(chain) {
    outcome = :wrong_chain(identity(device), chain.real.size, chain.drawn_length)
  }

  if outcome is :assigned(_) and refused.first() is some(first) {
    outcome = :held_back(identity(device), first)
  }

  name = wanted?.name else device.serial
  is_right = outcome is :assigned(_) | :kept(_)
  uplink: PortNumber? = if is_right { device.uplink } else { none }
  var all: List<Finding> = [Finding { on: shown, drawn: wanted, outcome, uplink }]
  for port in 1..=max_ports {
    child = if wanted is some(parent) { drawn_child(plan, parent, device, port) } else { none }
    onward = socket(device.serial, port)
    if child is not none or devices.any(other => other.on == onward) {
      above: List<Name> = if is_right { copy refused } else { refused + [name] }
      all.append(@findings(plan, devices, onward, socket(name, port), child, above, chains))
    }
  }

  all
}

// What's drawn for one real port of the device in `parent`'s place.
fn drawn_child(
  plan: drawing.Network,
  parent: drawing.Device,
  device: Device,
  port: PortNumber,
) -> drawing.Device? {
  // The two cables of a two-port device may be swapped.
  drawn_port = if device.ports != 2 {
    port
  } else if port == parent.uplink {
    device.uplink
  } else if port == device.uplink {
    parent.uplink
  } else {
    port
  }

  plan.devices.first_where(found => found.on == socket(parent.name, drawn_port))
}

// drawing.tests checks that the others have been moved up by then.
fn without_unfitted(plan: drawing.Network) -> drawing.Network {
  drawing.Network { name: plan.name, devices: plan.devices.filter(wanted => wanted.is_fitted) }
}

fn Model.result(self, plan: drawing.Network) -> NetworkResult {
  devices = @devices(plan.name)
  var findings = List<Finding>(), unplaced = List<Station>(), opened = List<Socket>()
  if devices is some(real) {
    opened = opened_ports(real, with_ports_open(real))
    fitted = without_unfitted(plan)
    findings = @findings(fitted, real, none, none, fitted.devices[0], [], [])
    unplaced = stations(real).filter(station => {
      findings.all(finding => finding.outcome.device() != station.identity)
    })
  }

  for wanted in plan.devices {
    if not wanted.is_fitted {
      findings.push(Finding { on: wanted.on, drawn: wanted, outcome: :not_fitted })
    } else if findings.all(finding => finding.drawn != wanted) {
      findings.push(Finding { on: wanted.on, drawn: wanted, outcome: :not_reached })
    }
  }

  stop: commission.Stop? = if devices is none { :no_answer } else { none }
  NetworkResult { name: plan.name, findings, unplaced, opened, stop }
}

fn worked_on(intended: Drawing, only: Name?) -> List<drawing.Network> {
  intended.networks.filter(plan => (only else plan.name) == plan.name)
}

fn Model.run(edit self, intended: Drawing, only: Name?) -> List<NetworkResult> {
  plans = worked_on(intended, only)
  for plan in intended.networks {
    // No port is opened on another network, so only what's already in sight is found there.
    devices = @devices(plan.name) else []
    found = if plans.has(plan) { devices } else { devices.filter(it => is_in_sight(devices, it)) }
    for station in stations(found) {
      @bound.push_unique(Entry { address: station.address, serial: station.identity.serial })
    }
  }

  results = plans.map(plan => @result(plan))
  for edit network in @real.networks {
    ended = results.first_where(found => found.name == network.name) else continue
    network.devices = with_ports_open(network.devices)
    for edit device in network.devices {
      for finding in ended.findings {
        if finding.outcome == :assigned(identity(device)) and finding.drawn is some(wanted) {
          device.address = wanted.address
          @bound.push_unique(Entry { address: wanted.address, serial: device.serial })
        }
      }
    }
  }

  results
}

// What "the wiring matches" has to mean, said without findings: the cables of the drawing and of
// the plant are the same, when each device is known by its address.
fn Model.is_wired_as(self, plan: drawing.Network) -> Bool {
  devices = @devices(plan.name) else return false
  address_of = Map.of(devices, device => (device.serial, device.address))
  drawn_address_of = Map.of(plan.devices, wanted => (wanted.name, wanted.address))

  answering = devices.filter(device => not device.is_unmanaged and is_reachable(devices, device))
  has_loose_cable = devices.any(device => {
    answering.any(parent => device.on?.device == parent.serial)
      and occupants(devices, device.on).is_empty()
  })

  not has_loose_cable and answering.size == plan.devices.size and plan.devices.all(wanted => {
    device = answering.first_where(found => found.address == wanted.address) else return false
    is_on_drawn_port = match (referee.managed_port(devices, device), wanted.on) {
      (some(real), some(on)) =>
        real.port == on.port and address_of[real.device] == drawn_address_of[on.device]
      (real, on) => real is none and on is none
    }

    is_on_drawn_port
      and device.model == wanted.model
      and device.uplink == wanted.uplink
      and @bound.all(entry => entry.address != wanted.address or entry.serial == device.serial)
  })
}

fn Model.verdict(self, intended: Drawing, only: Name?) -> report.Verdict {
  plans = worked_on(intended, only)
  if plans.any(plan => @devices(plan.name) is none) { return :unfinished }
  if plans.all(plan => @is_wired_as(without_unfitted(plan))) { :as_drawn } else { :differs }
}

// The ports of configured devices that were closed before a run, and are open after it.
fn opened_ports(before: [Device], after: [Device]) -> List<Socket> {
  var ports = List<Socket>()
  for was in before.sorted_by(device => device.serial[..]) {
    now = after.first_where(device => device.serial == was.serial) else panic("a device is gone")
    for port in 1..=was.ports {
      if was.address is not none and was.closed.has(port) and not now.closed.has(port) {
        ports.push(socket(was.serial, port))
      }
    }
  }

  ports
}

// Each network's part of the report has to end with the ports that the run opened there.
fn check_opened_lines(results: [NetworkResult], before: Model, after: Model) {
  sections = report.text(results, options()).split_text("\n\n").list()
  for at, network in results {
    opened = opened_ports(before.devices(network.name) else [], after.devices(network.name) else [])
    below_table = sections[at].lines()[2 + network.findings.size + network.unplaced.size..]
    expect below_table.join("\n")
      == opened.map(port => "Opened {port.device}:{port.port}, which was closed.").join("\n")
  }
}

// Runs the command and the model once each, and compares their findings, registers and verdicts.
fn check_run(intended: Drawing, only: Name?, edit model: Model) {
  before = copy model
  results = commission.run(intended, options(only: only))
  expect results == model.run(intended, only)
  check_opened_lines(results, before, model)

  saved = register.note_in_file(register_file, []).entries
  expect saved.size == model.bound.size and model.bound.all(entry => saved.has(entry))

  expect report.verdict(results) == model.verdict(intended, only)
}

fn register_text() -> Text? {
  io.read_text(register_file) catch io.Error { reason: :missing, .. } { return none }
}

// A look has to find what a run would, and change only the ports.
fn check_look(intended: Drawing, only: Name?, edit model: Model) {
  saved = register_text()
  var after_run = copy model
  var expected = after_run.run(intended, only)
  for edit network in expected {
    for edit finding in network.findings {
      if finding.outcome is :assigned(found) { finding.outcome = :ready(found) }
    }
  }

  results = commission.run(intended, options(is_look: true, only: only))
  expect results == expected and report.verdict(results) == after_run.verdict(intended, only)
  expect register_text() == saved

  for edit network in model.real.networks {
    if worked_on(intended, only).any(plan => plan.name == network.name) {
      network.devices = with_ports_open(network.devices)
    }
  }
}

// Each visit's changes are followed by two runs, so the second shows that nothing more happens.
// `choices` picks the one network to work on in each visit. Without one, all are worked on.
fn check_history(layouts: Layouts, visits: [Changes], looks_first: Bool, choices: [u8?] = []) {
  var site = Site(layouts)
  var model = Model { real: site.plant() }
  with Wire = Referee(site.drawing(), model.real) {
    for at, changes in visits {
      site.apply(changes)
      model.real = site.plant()
      Wire.rebuild(model.real)
      Wire.redraw(site.drawing())

      names = site.drawing().networks.map(plan => plan.name)
      only: Name? = if choices.get(at) is some(some(n)) { names[Int(n) % names.size] } else { none }
      Wire.restrict(only)

      if looks_first {
        check_look(site.drawing(), only, edit model)
        expect Wire.plant() == model.real
      }

      for _ in 0..2 {
        check_run(site.drawing(), only, edit model)
        expect Wire.plant() == model.real
      }

      site.settle(model.real)
    }
  }
}

test "runs agree with the model, whatever is changed between them" (
  layouts: Layouts,
  mistakes: Changes,
  later: Visits,
  looks_first: Bool,
) {
  check_history(layouts, [mistakes] + later, looks_first)
}

test "runs on one network at a time agree with the model" (
  layouts: Layouts,
  mistakes: Changes,
  later: Visits,
  looks_first: Bool,
  first_choice: u8,
  later_choices: [u8?; 3],
) {
  var choices: List<u8?> = [first_choice]
  choices.extend(later_choices)
  check_history(layouts, [mistakes] + later, looks_first, choices)
}

fn step(kind: sites.Kind, port: u8, uplink: u8) -> Step {
  Step { kind, port, uplink, is_configured: false, is_hidden: false }
}

fn check_each_change(layouts: Layouts) {
  device_count = layouts.sum(layout => 1 + layout.rest.size)
  change: Change = each(
    :other_type(:valve),
    :swapped_cables(0),
    :moved(0),
    :through_hub,
    :on_hub_with(0),
    :removed,
    :undrawn,
    :has_address_of(2),
    :closed_port(0),
    :cut_off,
    :unplugged,
    :reset,
    :replaced,
    :traded_with(6),
    :added(:drive, 0),
    :drawn_with_new_address,
    :drawn_with_address_of(2),
    :marked,
    :removed_and_marked,
  )

  changes: Changes = [(u8(each(0..device_count)), change)]
  check_history(
    layouts,
    if each(true, false) { [changes] } else { [[], changes] },
    each(false, true),
  )
}

// Generated plants tend to be small, so this makes sure that each change meets each kind of place.
test "any one change to any device, before or after the first run, agrees with the model" {
  // A switch with a chain of three drives and a sensor, and a chain that starts at the computer.
  chain: sites.Steps = [step(:drive, 0, 0), step(:drive, 2, 1), step(:drive, 2, 0)]
  layouts: Layouts = [
    Layout { first: step(:switch, 0, 2), rest: chain + [step(:sensor, 0, 0)] },
    Layout { first: step(:drive, 0, 1), rest: [step(:drive, 0, 0), step(:switch, 0, 3)] },
  ]

  check_each_change(layouts)
}

test "any one change to a chain that starts with three-port drives agrees with the model" {
  rest: sites.Steps = [step(:three_port_drive, 0, 0), step(:drive, 1, 0), step(:drive, 2, 1)]
  check_each_change([Layout { first: step(:three_port_drive, 0, 0), rest }])
}

// The harm that counting is meant to prevent, said without counting.
test "whichever drives are missing from a chain, none gets another's address" (
  gaps: [Bool; 6],
  has_one_port_end: Bool,
) {
  chain: sites.Steps = List.filled(gaps.size, step(:drive, 0, 0))
  var site = Site([Layout { first: step(:drive, 0, 0), rest: chain }])
  if has_one_port_end {
    var real = site.plant()
    real.networks[0].devices[gaps.size].ports = 1
    site.settle(real)
  }

  complete = site.plant().networks[0].devices
  for at, is_gap in reverse gaps {
    if is_gap { site.apply([(u8(at), :removed)]) }
  }

  with Wire = Referee(site.drawing(), site.plant()) {
    _ = commission.run(site.drawing(), options())
    for device in Wire.devices() {
      at = complete.find_where(found => found.serial == device.serial) else panic("it's new")
      expect device.address is none
        or device.address == site.drawing().networks[0].devices[at].address
    }
  }
}

// What's on port 3 of a three-port drive.
type Side = nothing | fitted | missing | marked | undrawn

data Head { side: Side, is_configured: Bool }
type Heads = List<Head> where it.size <= 3

// Drive n is drawn with the address ip(n), and its serial number is "D{n}". Drive 0 isn't drawn.
fn row_of_drives(heads: [Head], drawn_count: Int, numbers: [Int]) -> (Drawing, Plant) {
  var plan = List<drawing.Device>(), real = List<Device>()
  for n in 1..=drawn_count {
    on: Socket? = if n == 1 { none } else { socket("drive {n - 1}", 2) }
    plan.push(drawn("drive {n}", "drive", u16(n), on))
  }

  for n in numbers {
    real.push(drive("D{n}", real.last().map(last => socket(last.serial, 2))))
  }

  for at, head in heads {
    real[at].ports = 3
    if head.is_configured { real[at].address = plan[at].address }
    if head.side is :fitted | :missing | :marked {
      sensor = drawn("sensor {at}", "sensor", u16(100 + at), socket(plan[at].name, 3))
      plan.push(drawing.Device { ..sensor, is_fitted: head.side is not :marked })
    }

    if head.side is :fitted | :undrawn {
      real.push(Device { serial: "S{at}", model: "sensor", on: socket(real[at].serial, 3) })
    }
  }

  (Drawing { networks: [drawing.Network { name: "line", devices: plan }] }, line(real))
}

test "whatever is beside the three-port drives that head a row, no drive gets another's address" (
  heads: Heads,
  gaps: [Bool; 4],
  extra_at: u8?,
) {
  drawn_count = heads.size + gaps.size
  var numbers = List<Int>()
  for n in 1..=drawn_count {
    if n <= heads.size or not gaps[n - heads.size - 1] { numbers.push(n) }
  }

  // One that made up for a gap couldn't be noticed.
  if extra_at is some(at) and numbers.size == drawn_count {
    numbers.insert(heads.size + Int(at) % (gaps.size + 1), 0)
  }

  (intended, real) = row_of_drives(heads, drawn_count, numbers)
  with Wire = Referee(intended, real) {
    _ = commission.run(intended, options())
    for at, n in numbers {
      is_certain = at < heads.size or numbers.size == drawn_count
      expect Wire.devices()[at].address == if is_certain { ip(u16(n)) } else { none }
    }
  }
}
