// The two actions that can do harm: closing a port, and giving out an address. Each asks the
// network for the facts just before it acts, so it's safe whatever its caller believes. The
// terms in which claims say that they're safe are here too.
must only panic explicitly

import ./drawing
import ./judging { Outcome, judge_fresh }
import ./register { Register, Taken }
import ./wire { Identity, Wire }
import ./wiring { Address, Name, Socket }

// A place no longer holds just the fresh device that was found there.
pub data WiringChanged {}

// The command was about to close the port that it's connected through.
pub data OwnConnection {}

// The latest request asked the device which port the command's requests come in on, and it named
// another one.
pub spec fn is_safe_to_close(network: Str, socket: Socket) -> Bool {
  last Wire.send(asked, question) returned :reply(:status(status))
    and asked == network
    and question == :status(socket.device)
    and status.uplink != socket.port
}

// No request may still be on its way.
pub spec fn are_all_answered() -> Bool {
  every Wire.send(_, _) returned answer { answer is :reply(_) }
}

// Some request found one or more unconfigured devices in sight.
pub spec fn has_seen_fresh_device() -> Bool {
  any Wire.send(_, question) returned :reply(:sight(sight)) {
    question == :probe and sight is not :nobody
  }
}

// The latest request found exactly one unconfigured device, with this serial number. It has the
// drawn type, and its cable comes in on the drawn uplink.
pub spec fn is_alone_in_sight(network: Str, serial: Str, drawn: drawing.Device) -> Bool {
  last Wire.send(asked, question) returned :reply(:sight(:one(seen, uplink)))
    and asked == network
    and question == :probe
    and seen.serial == serial
    and seen.model == drawn.model
    and uplink == drawn.uplink
}

// Each request to keep quiet has been followed by one that opened every port.
pub spec fn is_none_quiet() -> Bool {
  after Wire.send(_, request) returned _ {
    if request is :keep_quiet(_) { Wire.send(request: :open_all) returned :reply(:opened(_)) }
  }
}

// The device confirmed this address when it was given it, or answered with it at its place.
pub spec fn has_address(serial: Name, address: Address) -> Bool {
  Wire.send(request: :assign(serial, address)) returned :reply(:done)
    or any Wire.send(_, question) returned :reply(:stations(stations)) {
      question is :neighbors(_) and any station in stations {
        station.identity.serial == serial and station.address == address
      }
    }
}

// The drawing has `device` on this real port. The port's own device is known by its address. If
// that has two ports, its cables may be swapped.
pub spec fn is_drawn_on(network: drawing.Network, device: drawing.Device, real: Socket) -> Bool {
  device.on is some(on) and any parent in network.devices {
    parent.name == on.device
      and has_address(real.device, parent.address)
      and (real.port == on.port
        or (real.port == parent.uplink and is_entered_at(real.device, on.port)))
  }
}

// The device said that it has two ports, and that the command's requests come in on this one.
pub spec fn is_entered_at(serial: Name, port: Int) -> Bool {
  any Wire.send(_, question) returned :reply(:status(status)) {
    question == :status(serial) and status.port_count == 2 and status.uplink == port
  }
}

// This port was opened, and no other has been since.
pub spec fn was_opened_last(real: Socket) -> Bool {
  Wire.send(request: :open(real)) returned :reply(:done)
    and after Wire.send(_, request) returned _ {
      if request is :open(_) | :open_all and request != :open(real) {
        Wire.send(request: :open(real)) returned :reply(:done)
      }
    }
}

// No port has been opened by itself since all of them were.
pub spec fn is_at_computer() -> Bool {
  after Wire.send(_, request) returned _ {
    if request is :open(_) { Wire.send(request: :open_all) returned :reply(:opened(_)) }
  }
}

// The drawing has `device` on the port that was opened last. Before any is, it's the first device.
pub spec fn is_exposed(network: drawing.Network, device: drawing.Device) -> Bool {
  (network.first_fitted() == device and is_at_computer())
    or any Wire.send(_, request) returned _ {
      request is :open(real) and was_opened_last(real) and is_drawn_on(network, device, real)
    }
}

pub fn close_port(network: Str, socket: Socket) {
  claim before Wire.send(to, request) {
    if request is :close(closed) { is_safe_to_close(to, closed) }
  }

  claim if succeeds {
    Wire.send(network: network, request: :close(socket)) returned :reply(:done)
  }

  if wire.status(network, socket.device).uplink == socket.port { fail OwnConnection {} }
  wire.order(network, :close(socket))
}

// Gives the address of `drawn` to a device that was found ready, if it's alone in sight and that's
// still allowed. No device may be quiet.
pub fn name_device_in_sight(
  network: Str,
  ready: Identity,
  drawn: drawing.Device,
  register_file: Path,
  known: Register,
) -> Outcome {
  claim before Wire.send(to, request) {
    if request is :assign(serial, address) {
      address == drawn.address and is_alone_in_sight(to, serial, drawn)
    }
  }

  // The register has the address first, since a request that gets no reply may still take effect.
  claim before Wire.send(_, request) {
    if request is :assign(serial, address) {
      register.reserve_in_file(file: register_file, address: address, serial: serial) returned _
    }
  }

  // It only reports an assignment that the device confirmed.
  claim if succeeds and result is :assigned(named) {
    Wire.send(network: network, request: :assign(named.serial, drawn.address)) returned :reply(
      :done
    )
  }

  if judge_fresh(wire.probe(network), drawn, known) != :ready(ready) { fail WiringChanged {} }
  register.reserve_in_file(register_file, drawn.address, ready.serial) catch Taken(taken) {
    return :taken(ready, taken.by)
  }

  wire.order(network, :assign(ready.serial, drawn.address))
  :assigned(ready)
}
