// Compares the device that's found at a place with the one that's drawn there. A device gets the
// first reason that applies to it, in the order that the functions below try them.
//
// Two reasons come after these, since they need the whole network to have been seen: a ready device
// is held back for its chain's length, or else by a device in front of it. See holding.stet.
must only panic explicitly

import ./drawing
import ./register { Register }
import ./wire { Identity, Sight, Station }
import ./wiring { Name, PortNumber }

// What was found at one place in the wiring, and what was done about it.
pub type Outcome =
  | assigned(Identity)
  | ready(Identity)  // It's fresh, and nothing stands in the way of naming it.
  | kept(Identity)   // It already had the right address.
  | missing          // The port has no cable that leads onward.
  | silent           // There's a cable, but nothing answers.
  | crowded          // Several devices answer, and no port can separate them.
  | extra(Identity)  // Nothing is drawn here.
  | wrong_type(Identity)
  | wrong_uplink(Identity, real: PortNumber, drawn: PortNumber)  // It's fresh, and stays so.
  | wrong_address(Station)
  | taken(Identity, by: Name)
  | wrong_chain(Identity, real: Int, drawn: Int)  // It's fresh, in a chain of the wrong length.
  | held_back(Identity, by: Name)  // It's fresh, and is behind a device that isn't accepted.
  | not_reached
  | not_fitted  // The drawing says so, and it isn't looked for.

// The device that was found, if one could be told apart.
pub fn Outcome.device(self) -> Identity? {
  match self {
    :assigned(found) | :kept(found) | :extra(found) | :wrong_type(found) | :taken(found, _) => found
    :ready(found) | :wrong_uplink(found, _, _) => found
    :wrong_chain(found, _, _) | :held_back(found, _) => found
    :wrong_address(station) => station.identity
    :missing | :silent | :crowded | :not_reached | :not_fitted => none
  }
}

// The device has its drawn address, or is about to get it.
pub fn Outcome.is_accepted(self) -> Bool { self is :assigned(_) | :ready(_) | :kept(_) }

// Judges what a probe heard. `known` is the register as it was after the survey.
pub fn judge_fresh(sight: Sight, drawn: drawing.Device?, known: Register) -> Outcome {
  (seen, uplink) = match sight {
    :nobody => return :silent
    :several => return :crowded
    :one(identity, port) => (identity, port)
  }

  device = drawn else return :extra(seen)
  if seen.model != device.model { return :wrong_type(seen) }

  // It may be the last device of a chain that's fed from its far end.
  if uplink != device.uplink { return :wrong_uplink(seen, uplink, device.uplink) }

  // The file alone won't do, since somebody may have deleted or edited it during the run.
  if known.rival(device.address, seen.serial) is some(by) { return :taken(seen, by) }
  :ready(seen)
}

// Judges a device that already has an address.
pub fn judge_configured(station: Station, drawn: drawing.Device?, known: Register) -> Outcome {
  Station { identity, address } = station
  device = drawn else return :extra(identity)
  if identity.model != device.model { return :wrong_type(identity) }
  if address != device.address { return :wrong_address(station) }
  if known.rival(address, identity.serial) is some(by) { return :taken(identity, by) }
  :kept(identity)
}
