import sim
import ./samples { at_address, drive, hub, ip, line, socket, switch }

// A cell whose switch is configured, and whose three drives are fresh.
fn cell() -> Plant {
  var devices = samples.cell_devices()
  devices[0] = at_address(devices[0], 1)
  line(devices)
}

fn one_drive(serial: Name) -> Sight { :one(Identity { serial, model: "drive" }, 1) }

fn serials(stations: [Station]) -> Text {
  stations.map(each_one => each_one.identity.serial).join(" ")
}

test "closing ports leaves one device in sight" with Wire = Simulator(cell()) {
  expect wire.probe("line") == :several
  wire.order("line", :close(socket("S", 2)))
  expect wire.probe("line") == one_drive("C")
  wire.order("line", :close(socket("S", 3)))
  expect wire.probe("line") == :nobody
}

test "a fresh chain passes traffic on until it's isolated" with Wire = Simulator(cell()) {
  wire.order("line", :close(socket("S", 3)))
  expect wire.probe("line") == :several
  wire.order("line", :isolate_fresh)
  expect wire.probe("line") == one_drive("A")

  wire.order("line", :assign("A", ip(2)))
  expect wire.probe("line") == :nobody
  wire.order("line", :open(socket("A", 2)))
  expect wire.probe("line") == one_drive("B")
}

test "only a fresh device in sight takes an address" with Wire = Simulator(cell()) {
  wire.order("line", :close(socket("S", 2)))
  expect wire.order("line", :assign(each("A", "S"), ip(2))) fails wire.NoAnswer {}
}

test "a configured device reports its ports" with Wire = Simulator(cell()) {
  expect wire.status("line", "S") == Status { port_count: 8, uplink: 1, linked: [1, 2, 3] }
}

test "a fresh device takes no request by serial number until it has been alone in sight"
    with Wire = Simulator(cell()) {
  expect wire.probe("line") == :several
  port = socket("A", 2)
  request: Request = each(:status("A"), :open(port), :close(port), :keep_quiet("A"))
  expect Wire.send("line", request) is :no_reply
}

// Leaves drive A alone in sight, with its onward port closed.
fn single_out_first_drive() {
  wire.order("line", :isolate_fresh)
  wire.order("line", :close(socket("S", 3)))
  expect wire.probe("line") == one_drive("A")
}

test "a fresh device that has been alone in sight can be looked past"
    with Wire = Simulator(cell()) {
  single_out_first_drive()
  expect wire.status("line", "A") == Status { port_count: 2, uplink: 1, linked: [1, 2] }
  wire.order("line", :open(socket("A", 2)))
  expect wire.probe("line") == :several
  wire.order("line", :keep_quiet("A"))
  expect wire.probe("line") == one_drive("B")
  wire.order("line", :close(socket("A", 2)))
  expect wire.probe("line") == :nobody
}

test "the quiet isn't saved, and opening all ports ends it" with Wire = Simulator(cell()) {
  single_out_first_drive()
  before = Wire.plant()
  wire.order("line", :keep_quiet("A"))
  expect wire.probe("line") == :nobody and Wire.plant() == before

  _ = wire.open_all("line")
  single_out_first_drive()
}

test "open_all reaches past closed ports" with Wire = Simulator(cell()) {
  wire.order("line", :isolate_fresh)
  wire.order("line", :close(socket("S", 2)))
  expect wire.open_all("line") == [socket("S", 2)]  // A:2 is opened too, but A is fresh.
  expect Wire.plant() == cell()
}

test "a closed uplink cuts a device off for good" with Wire = Simulator(cell()) {
  wire.order("line", :close(socket("S", 1)))
  expect wire.open_all("line").is_empty()
  expect wire.roll_call("line").is_empty() and wire.probe("line") == :nobody
}

test "neighbors are seen through an unmanaged switch, but not through another device" {
  real = line([
    at_address(switch("S"), 1),
    hub("H", socket("S", 2)),
    at_address(drive("A", socket("H", 2)), 2),
    at_address(drive("B", socket("H", 3)), 3),
    at_address(drive("C", socket("B", 2)), 4),
  ])

  with Wire = Simulator(real) {
    expect serials(wire.neighbors("line", none)) == "S"
    expect serials(wire.neighbors("line", socket("S", 2))) == "A B"
    expect serials(wire.roll_call("line")) == "S A B C"
  }
}

test "a request takes its network's time, and a slow or unknown network doesn't answer" {
  sim.set_max_delay(0ms)
  real = Plant {
    networks: [
      plant.Network { name: "quick", delay_ms: 300, devices: [] },
      plant.Network { name: "slow", delay_ms: 5000, devices: [] },
    ],
  }

  with Wire = Simulator(real), Wire = Delays(real) {
    start = Clock.monotonic()
    expect wire.probe("quick") == :nobody and Clock.monotonic() - start == 300ms
    expect wire.probe(each("slow", "unknown")) fails wire.NoAnswer {}
  }
}

test "a request takes effect only if its network's delay is under 2 seconds" {
  delay_ms = each(0, 1999, 2000, 2001)
  var real = cell()
  real.networks[0].delay_ms = delay_ms
  with Wire = Simulator(real) {
    answer = with Wire = Delays(real) { Wire.send("line", :close(socket("S", 2))) }
    expect (answer is :reply(:done)) == (delay_ms < 2000)
    expect Wire.plant().networks[0].devices[0].closed.has(2) == (delay_ms < 2000)
  }
}
