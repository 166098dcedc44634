import io
import system { FakeDisk }
import ./plant
import ./samples { at_address, drawn, drive, ip, line, socket, switch }
import ./simulator { Simulator }
import ./wire { Station }

// A configured switch, whose cable to the computer is on port 5, with two fresh drives.
with Wire = Simulator(line([
  plant.Device { ..at_address(switch("S"), 1), uplink: 5 },
  drive("A", socket("S", 1)),
  drive("B", socket("S", 2)),
]))

with Fs, Disk, FileInfo, FileControl = FakeDisk.new()

const file: Path = "register.json"

fn identity(serial: Name) -> Identity { Identity { serial, model: "drive" } }

// The register was empty when the run began, so only its file can refuse an address.
fn known() -> Register { register.note_in_file("empty.json", []) }

fn belt() -> drawing.Device { drawn("belt", "drive", 2) }

fn judge_as(wanted: drawing.Device?) -> Outcome { judge_fresh(wire.probe("line"), wanted, known()) }

fn name_as(serial: Name, wanted: drawing.Device) -> Outcome {
  name_device_in_sight("line", identity(serial), wanted, file, known())
}

fn configured_count() -> Int { wire.roll_call("line").size }

test "the port that leads to the computer stays open" {
  expect close_port("line", socket("S", 5)) fails OwnConnection {}
  expect configured_count() == 1
}

test "the one device in sight gets its address" {
  close_port("line", socket("S", 1))
  expect judge_as(belt()) == :ready(identity("B"))
  expect name_as("B", belt()) == :assigned(identity("B"))
  expect wire.roll_call("line").has(Station { identity: identity("B"), address: ip(2) })
  expect judge_as(belt()) == :silent
}

test "two devices in sight get nothing" {
  expect judge_as(belt()) == :crowded
  expect name_as("B", belt()) fails WiringChanged {}
  expect configured_count() == 1
}

test "a device that isn't drawn, or is of another type, gets nothing" {
  close_port("line", socket("S", 1))
  expect judge_as(none) == :extra(identity("B"))
  expect judge_as(drawn("eye", "sensor", 2)) == :wrong_type(identity("B"))
  expect name_as("B", drawn("eye", "sensor", 2)) fails WiringChanged {}
  expect configured_count() == 1
}

test "a device that has taken the place of the one that was ready gets nothing" {
  close_port("line", socket("S", 1))
  expect name_as("A", belt()) fails WiringChanged {}
  expect configured_count() == 1
}

test "a second device doesn't get the same address" {
  close_port("line", socket("S", 1))
  _ = name_as("B", belt())
  wire.order("line", :open(socket("S", 1)))
  expect name_as("A", belt()) == :taken(identity("A"), "B") and configured_count() == 2
}

test "nothing is assigned if the register can't be saved" {
  close_port("line", socket("S", 1))
  empty = known()
  Disk.free_bytes = 0
  expect name_device_in_sight("line", identity("B"), belt(), file, empty) fails io.Error {
    reason: :full,
    ..,
  }

  expect configured_count() == 1
}
