// The two actions that can do harm: closing a port, and giving out an address. Each asks the
// network for the facts just before it acts, so it's safe whatever its caller believes.
import ./drawing
import ./register { Register, Taken }
import ./wire { Identity, Station, Wire }
import ./wiring { Name, Socket }

// What was found at one place in the wiring, and what was done about it.
pub type Outcome =
  | assigned(Identity)
  | kept(Identity)   // It already had the right address.
  | missing          // The port has no cable that leads onward.
  | silent           // There's a cable, but nothing answers.
  | crowded          // Several devices answer, and no port can separate them.
  | extra(Identity)  // Nothing is drawn here.
  | wrong_type(Identity)
  | wrong_address(Station)
  | taken(Identity, by: Name)
  | not_reached

// The device that was found, if one could be told apart.
pub fn Outcome.device(self) -> Identity? {
  match self {
    :assigned(found) | :kept(found) | :extra(found) | :wrong_type(found) | :taken(found, _) => found
    :wrong_address(station) => station.identity
    :missing | :silent | :crowded | :not_reached => none
  }
}

// The command was about to close the port that it's connected through.
pub data OwnConnection {}

// The latest request asked the device which port the command's requests come in on, and it named
// another one.
pub spec fn is_safe_to_close(network: Str, socket: Socket) -> Bool {
  last Wire.send(asked, question) returned :reply(:status(status))
    and asked == network
    and question == :status(socket.device)
    and status.uplink != socket.port
}

// The latest request found exactly one unconfigured device, with this serial number and type.
pub spec fn is_alone_in_sight(network: Str, serial: Str, model: Str) -> Bool {
  last Wire.send(asked, question) returned :reply(:sight(:one(seen)))
    and asked == network
    and question == :probe
    and seen.serial == serial
    and seen.model == model
}

pub fn close_port(network: Str, socket: Socket) {
  claim before Wire.send(to, request) {
    if request is :close(closed) { is_safe_to_close(to, closed) }
  }

  claim if succeeds {
    Wire.send(network: network, request: :close(socket)) returned :reply(:done)
  }

  if wire.status(network, socket.device).uplink == socket.port { fail OwnConnection {} }
  wire.order(network, :close(socket))
}

// Gives the address of `drawn` to the unconfigured device in sight, if that's allowed. `known` is
// the register as it was after the survey.
pub fn name_device_in_sight(
  network: Str,
  drawn: drawing.Device?,
  register_file: Path,
  known: Register,
) -> Outcome {
  claim before Wire.send(to, request) {
    if request is :assign(serial, address) {
      drawn is some(device)
        and address == device.address
        and is_alone_in_sight(to, serial, device.model)
    }
  }

  // The register has the address first, since a request that gets no reply may still take effect.
  claim before Wire.send(_, request) {
    if request is :assign(serial, address) {
      register.reserve_in_file(file: register_file, address: address, serial: serial) returned _
    }
  }

  // It only reports an assignment that the device confirmed.
  claim if succeeds and result is :assigned(named) {
    drawn is some(device)
      and Wire.send(
        network: network,
        request: :assign(named.serial, device.address),
      ) returned :reply(:done)
  }

  seen = match wire.probe(network) {
    :nobody => return :silent
    :several => return :crowded
    :one(identity) => identity
  }

  device = drawn else return :extra(seen)
  if seen.model != device.model { return :wrong_type(seen) }

  // The file alone won't do, since somebody may have deleted or edited it during the run.
  if known.rival(device.address, seen.serial) is some(by) { return :taken(seen, by) }
  register.reserve_in_file(register_file, device.address, seen.serial) catch Taken(taken) {
    return :taken(seen, taken.by)
  }

  wire.order(network, :assign(seen.serial, device.address))
  :assigned(seen)
}
