// The lasting record of which serial number has had which address. All networks share it.
must only panic explicitly

import io
import json { Json }
import ./wiring { Address, Name }

pub data Entry { address: Address, serial: Name }

// An address has more than one entry only if it was found on several devices, which somebody else
// had configured. Then it's given to none of them.
pub type Register { pub readonly entries: List<Entry> }
  // Nothing is ever forgotten.
  claim every method {
    every entry in old @entries { @entries.has(entry) }
  }

pub Register is Json { is_saved = true }

// The address belongs to another serial number.
pub data Taken { by: Name }

// A serial number other than this one that has had the address.
pub fn Register.rival(self, address: Address, serial: Name) -> Name? {
  claim (result is none) == every entry in @entries {
    if entry.address == address { entry.serial == serial }
  }

  @entries.first_where(entry => entry.address == address and entry.serial != serial)?.serial
}

// Records an address that a device was found to have already.
fn Register.note(edit self, found: Entry) {
  claim @entries.has(found)

  @entries.push_unique(found)
}

fn Register.reserve(edit self, address: Address, serial: Name) {
  // It's refused exactly when another serial number has had the address.
  claim fails == any entry in old @entries { entry.address == address and entry.serial != serial }
  claim if succeeds { @entries.has(Entry { address, serial }) }
  claim if fails { @entries == old @entries }

  if @rival(address, serial) is some(by) { fail Taken { by } }
  @entries.push_unique(Entry { address, serial })
}

// Once an address has been reserved for one serial number, it's refused to any other, whatever has
// been added to the register since.
pub proof fn never_reserved_twice(register: Register, later: Register, first: Entry, serial: Name) {
  require register.entries.has(first), serial != first.serial
  require every entry in register.entries { later.entries.has(entry) }
  claim later.rival(first.address, serial) is not none
}

// A file with these contents holds this register. A missing file has no entries.
spec fn reads_as(contents: [u8]?, register: Register) -> Bool {
  if contents is some(saved) {
    is_utf8(json.unmarked(saved)) and json.means_as_saved(json.unmarked(saved), register)
  } else {
    register.entries.is_empty()
  }
}

spec fn Register.keeps(self, earlier: Register) -> Bool {
  every entry in earlier.entries { @entries.has(entry) }
}

// Adds the addresses that were found in use to the register in `file`, and returns all of it.
pub fn note_in_file(file: Path, found: [Entry]) -> Register {
  claim never uses files except [io.update]
  claim io.update.calls.size <= 1
  claim if succeeds { io.update(path: file) returned _ }
  claim if succeeds {
    last Register.file_text(saved) returned _ and saved == result
  }

  claim if succeeds {
    every entry in found { result.entries.has(entry) }
  }

  var latest = Register { entries: [] }
  io.update(file, contents => {
    // What's saved has all that the file had, and all that was found.
    claim if succeeds {
      reads_as(result, latest)
        and (every entry in found { latest.entries.has(entry) })
        and any was: Register { reads_as(contents, was) and latest.keeps(was) }
    }

    latest = parse(contents)
    for entry in found { latest.note(entry) }
    latest.file_text()
  })

  latest
}

// Returns what `note_in_file` would, and leaves the file as it is.
pub fn note_in_memory(file: Path, found: [Entry]) -> Register {
  claim never uses files except [io.read]
  claim if succeeds {
    every entry in found { result.entries.has(entry) }
  }

  var register = load(file)
  for entry in found { register.note(entry) }
  register
}

fn load(file: Path) -> Register {
  contents = io.read(file) catch io.Error { reason: :missing, .. } { return parse(none) }
  parse(contents)
}

// Binds the address to the serial number, durably. Tasks take turns here, since `io.update` locks
// the file from the read to the save.
pub fn reserve_in_file(file: Path, address: Address, serial: Name) {
  claim never uses files except [io.update]
  claim io.update.calls.size <= 1
  claim if succeeds { io.update(path: file) returned _ }
  claim if succeeds {
    Register.reserve(address: address, serial: serial) returned _
  }

  io.update(file, contents => {
    // The file had the address for no other serial number. What's saved has all that the file had,
    // and the new entry.
    claim if succeeds {
      any was: Register {
        reads_as(contents, was) and was.rival(address, serial) is none and any now: Register {
          reads_as(result, now) and now.keeps(was) and now.entries.has(Entry { address, serial })
        }
      }
    }

    var register = parse(contents)
    register.reserve(address, serial)
    register.file_text()
  })
}

// A missing file is a new job's. A damaged one fails, as starting afresh would free its addresses.
fn parse(contents: [u8]?) -> Register {
  claim if succeeds { reads_as(contents, result) }

  // A sound file is accepted, and can be read in only one way.
  claim every register: Register {
    if reads_as(contents, register) { succeeds and result == register }
  }

  if contents is some(saved) {
    json.decode_saved<Register>(saved)
  } else {
    Register { entries: [] }
  }
}

fn Register.file_text(self) -> List<u8> {
  claim reads_as(result, self)

  concat([json.pretty(json.encode(self)), "\n"])
}
