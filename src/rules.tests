import io
import system { FakeDisk }
import ./plant
import ./samples { at_address, drawn, drive, ip, line, socket, switch }
import ./simulator { Simulator }

// A configured switch, whose cable to the computer is on port 5, with two fresh drives.
with Wire = Simulator(line([
  plant.Device { ..at_address(switch("S"), 1), uplink: 5 },
  drive("A", socket("S", 1)),
  drive("B", socket("S", 2)),
]))

with Fs, Disk, FileInfo, FileControl = FakeDisk.new()

const file: Path = "register.json"

fn identity(serial: Name) -> Identity { Identity { serial, model: "drive" } }

// The register was empty when the run began, so only its file can refuse an address.
fn name_as(wanted: drawing.Device?) -> Outcome {
  name_device_in_sight("line", wanted, file, register.note_in_file("empty.json", []))
}

fn name_belt() -> Outcome { name_as(drawn("belt", "drive", 2)) }

fn configured_count() -> Int { wire.roll_call("line").size }

test "the port that leads to the computer stays open" {
  expect close_port("line", socket("S", 5)) fails OwnConnection {}
  expect configured_count() == 1
}

test "the one device in sight gets its address" {
  close_port("line", socket("S", 1))
  expect name_belt() == :assigned(identity("B"))
  expect wire.roll_call("line").has(Station { identity: identity("B"), address: ip(2) })
  expect name_belt() == :silent
}

test "two devices in sight get nothing" {
  expect name_belt() == :crowded and configured_count() == 1
}

test "a device that isn't drawn, or is of another type, gets nothing" {
  close_port("line", socket("S", 1))
  expect name_as(none) == :extra(identity("B"))
  expect name_as(drawn("eye", "sensor", 2)) == :wrong_type(identity("B"))
  expect configured_count() == 1
}

test "a second device doesn't get the same address" {
  close_port("line", socket("S", 1))
  _ = name_belt()
  wire.order("line", :open(socket("S", 1)))
  expect name_belt() == :taken(identity("A"), "B") and configured_count() == 2
}

test "nothing is assigned if the register can't be saved" {
  close_port("line", socket("S", 1))
  known = register.note_in_file("empty.json", [])
  Disk.free_bytes = 0
  expect name_device_in_sight("line", drawn("belt", "drive", 2), file, known) fails io.Error {
    reason: :full,
    ..,
  }

  expect configured_count() == 1
}
