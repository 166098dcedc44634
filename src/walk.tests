import system { FakeDisk }
import ./plant
import ./referee { Referee }
import ./samples { at_address, cell_devices, drive, hub, line, socket, switch }
import ./wire { Wire }

with Fs, Disk, FileInfo, FileControl = FakeDisk.new()

fn cell() -> drawing.Network { samples.drawn_cell("line", 1) }

fn word(outcome: Outcome) -> Text {
  match outcome {
    :assigned(found) => "={found.serial}"
    :ready(found) => "ready {found.serial}"
    :kept(found) => "kept {found.serial}"
    :extra(found) => "extra {found.serial}"
    :wrong_type(found) => "wrong type {found.serial}"
    :wrong_uplink(found, _, _) => "wrong uplink {found.serial}"
    :wrong_address(found) => "wrong address {found.identity.serial}"
    :taken(found, by) => "{found.serial} loses to {by}"
    :wrong_chain(found, real, wanted) => "{found.serial} in {real} of {wanted}"
    :held_back(found, by) => "{found.serial} waits for {by}"
    :missing => "missing"
    :silent => "silent"
    :crowded => "crowded"
    :not_fitted => "not fitted"
    :not_reached => "not reached"
  }
}

// Walks `cell` on these real devices, and sums up the findings.
fn walked(devices: [plant.Device]) -> Text {
  with Wire = Referee(drawing.Drawing { networks: [cell()] }, line(devices)) {
    in_use = wire.roll_call("line").map(found => {
      register.Entry { address: found.address, serial: found.identity.serial }
    })

    known = register.note_in_file(samples.register_file, in_use)
    network = cell()
    var walk = Walk(network, known)
    walk.run(samples.options())
    walk.comparison(has_stopped: false)
      .map(found => "{found.drawn?.name else "?"} {word(found.outcome)}")
      .join(", ")
  }
}

test "each device is named by its place, down a chain" {
  expect walked(cell_devices()) == "cabinet =S, belt =A, lift =B, fan =C"
}

test "a fresh device is reached through configured ones" {
  var devices = cell_devices()
  for at in [0, 1, 3] { devices[at] = at_address(devices[at], u16(at + 1)) }
  expect walked(devices) == "cabinet kept S, belt kept A, lift =B, fan kept C"
}

test "a configured device is reached through a fresh one" {
  var devices = cell_devices()
  devices[2] = at_address(devices[2], 3)
  expect walked(devices) == "cabinet =S, belt =A, lift kept B, fan =C"
}

test "a device of the wrong type holds back its chain, and is hidden from the next port" {
  var devices = cell_devices()
  devices[1].model = "sensor"
  expect walked(devices) == "cabinet =S, belt wrong type A, lift B waits for belt, fan =C"
}

test "a cable in the wrong port is one missing device and one extra" {
  var devices = cell_devices()
  devices[3].on = socket("S", 7)
  expect walked(devices) == "cabinet =S, belt =A, lift =B, fan missing, ? extra C"
}

test "a chain is named past a device whose two cables are swapped, unless it's fresh" {
  var devices = cell_devices()
  devices[1].uplink = 2
  devices[2].on = socket("A", 1)
  expect walked(devices) == "cabinet =S, belt wrong uplink A, lift B waits for belt, fan =C"

  devices[1] = at_address(devices[1], 2)
  expect walked(devices) == "cabinet =S, belt kept A, lift =B, fan =C"
}

test "the computer is plugged into a port that's drawn for a device" {
  var devices = cell_devices()
  devices[0].uplink = 3
  devices[3].on = socket("S", 1)
  expect walked(devices)
    == "cabinet wrong uplink S, ? extra C, belt A waits for cabinet, lift B waits for cabinet, fan missing"

  devices[0] = at_address(devices[0], 1)
  expect walked(devices) == "cabinet kept S, ? extra C, belt =A, lift =B, fan missing"
}

test "devices that share a port through an unmanaged switch get nothing" {
  var devices = [switch("S"), hub("H", socket("S", 2))] + cell_devices()[1..]
  devices[2].on = socket("H", 2)
  devices[3].on = socket("H", 3)
  for at in 2..each(2, 3, 4) { devices[at] = at_address(devices[at], u16(at)) }
  expect walked(devices) == "cabinet =S, belt crowded, fan =C, lift not reached"
}

test "a cable that leads to nothing is silent" {
  expect walked([switch("S"), hub("H", socket("S", 3))])
    == "cabinet =S, belt missing, fan silent, lift not reached"
}

test "an address that's in use further on isn't given out" {
  var devices = cell_devices()
  devices[3] = at_address(devices[3], 2)
  expect walked(devices)
    == "cabinet =S, belt A loses to C, lift B waits for belt, fan wrong address C"
}

test "a device that shares its address with another doesn't count as right" {
  var devices = cell_devices()
  for at in [2, 3] { devices[at] = at_address(devices[at], 3) }
  expect walked(devices) == "cabinet =S, belt =A, lift B loses to C, fan wrong address C"
}

test "a configured device between a refused one and a fresh one doesn't lift the hold" {
  var devices = cell_devices()
  devices[0].model = "router"
  devices[1] = at_address(devices[1], 2)
  expect walked(devices)
    == "cabinet wrong type S, belt kept A, lift B waits for cabinet, fan C waits for cabinet"
}

test "a shared place behind a fresh device that's refused is hidden from the next port" {
  var devices = cell_devices() + [hub("H", socket("A", 2)), drive("D", socket("H", 3))]
  devices[1].model = "sensor"
  devices.push(plant.Device { ..devices.remove(2), on: socket("H", 2) })
  expect walked(devices) == "cabinet =S, belt wrong type A, lift crowded, fan =C"
}

test "a chain that's too short or too long stays fresh" {
  var devices = cell_devices()
  devices.remove(2)
  expect walked(devices) == "cabinet =S, belt A in 1 of 2, lift missing, fan =C"
  expect walked(cell_devices() + [drive("D", socket("B", 2))])
    == "cabinet =S, belt A in 3 of 2, lift B in 3 of 2, ? extra D, fan =C"
}

test "a chain is counted from its first device that has one or two ports" {
  var devices = cell_devices()
  devices.remove(2)
  devices[1].ports = 1
  expect walked(devices) == "cabinet =S, belt A in 1 of 2, lift missing, fan =C"

  devices[1].ports = 3
  expect walked(devices) == "cabinet =S, belt =A, lift missing, fan =C"

  devices.append([drive("B", socket("A", 2)), drive("D", socket("B", 2))])
  expect walked(devices) == "cabinet =S, belt =A, lift B in 2 of 1, ? extra D, fan =C"
}
