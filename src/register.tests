import sim
import system { FakeDisk }
import tasks
import ./samples { ip }

with Fs, Disk, FileInfo, FileControl = FakeDisk.new()

const file: Path = "register.json"

test "an address stays with its first serial number" {
  reserve_in_file(file, ip(1), "A")
  expect reserve_in_file(file, ip(1), "B") fails Taken { by: "A" }
  expect reserve_in_file(file, ip(1), "A") succeeds
  expect reserve_in_file(file, ip(2), "B") succeeds
  expect note_in_file(file, []).entries
    == [Entry { address: ip(1), serial: "A" }, Entry { address: ip(2), serial: "B" }]
}

test "an address that was found in use is taken" {
  _ = note_in_file(file, [Entry { address: ip(1), serial: "A" }])
  expect reserve_in_file(file, ip(1), "B") fails Taken { by: "A" }
}

test "an address that two devices have had is given to neither" {
  reserve_in_file(file, ip(1), "A")
  _ = note_in_file(file, [Entry { address: ip(1), serial: "B" }])
  expect reserve_in_file(file, ip(1), each("A", "B")) fails Taken { .. }
}

test "a damaged register isn't taken for an empty one" {
  damaged = each("", "\{}", `{"entries": [`)
  io.save(file, damaged)
  expect reserve_in_file(file, ip(1), "A") fails json.Error { .. }
  expect io.read_text(file) == damaged
}

fn is_granted(host: u16, serial: Name) -> Bool {
  reserve_in_file(file, ip(host), serial) catch _ { return false }
  true
}

test "of several tasks that ask for an address at once, one gets it" {
  asks: [(u16, Name)] = [(1, "A"), (1, "B"), (2, "C"), (1, "D")]
  granted = simulate(only: [], () => tasks.map(asks, ((host, serial)) => is_granted(host, serial)))
  expect granted.count(is_yes => is_yes) == 2 and granted[2]
  expect note_in_file(file, []).entries.size == 2
}

test "a reservation survives a failing disk and a power cut" {
  was_granted = simulate(() => is_granted(1, "A"))
  Disk.restart(Sim.below(9))
  if was_granted { expect not is_granted(1, "B") }
}
