// Works through one network from the computer outward, exposing one place at a time.
//
// Between two places, no unconfigured device is in sight: each port that leads onward from a
// finished device is closed until its turn, and is closed again if its device is refused. So
// whatever appears when a port is opened has to be plugged into that port.
//
// A network with no unconfigured device may be a running line. It has nothing to hide, so the walk
// only asks questions there.
must only panic explicitly

part evidence

import ./drawing
import ./register { Register }
import ./rules { Outcome }
import ./wire { Identity, Station, Status, Wire }
import ./wiring { Name, PortNumber, Socket }

// One line of the comparison between the drawing and the real wiring.
pub data Finding {
  // The real port, on a device that's called by its drawn name. It's none at the computer.
  on: Socket?,
  drawn: drawing.Device?,
  outcome: Outcome,
  uplink: PortNumber? = none,  // The device's real uplink port, if it could be asked.
}

pub fn Finding.not_reached(drawn: drawing.Device) -> Finding {
  Finding { on: drawn.on, drawn, outcome: :not_reached }
}

// A place that's still to be visited.
type Place {
  socket: Socket?,  // The port that exposes it, by serial number. The computer has none to switch.
  on: Socket?,      // The same port, as in a Finding.
  drawn: drawing.Device?,
  has_cable: Bool,
}

pub type Walk {
  network: read drawing.Network,
  register_file: Path,
  known: read Register,  // The register, with every address that was in use when the run began.
  findings: List<Finding> = [],
}

pub fn Walk.new(network: drawing.Network, register_file: Path, known: Register) -> Walk {
  Walk { network, register_file, known }
}

// All ports have to be open beforehand, and some are left closed. If it fails, what it has found so
// far is kept.
pub fn Walk.run(edit self) {
  proved require @findings.is_empty()
  claim identical(@network, old @network)
  claim every finding in @findings { is_confirmed(finding) }
  claim if succeeds {
    every finding in @findings {
      is_kept_in_place(finding, @network) and lists_its_cables(finding, @findings)
    }
  }

  claim if succeeds and are_as_drawn(@findings) {
    every finding in @findings {
      finding.drawn is some(drawn) and is_cabled_as_drawn(drawn, @network)
    }
  }

  is_running = wire.probe(@network.name) is :nobody
  first = Place { socket: none, on: none, drawn: @network.devices[0], has_cable: true }
  var pending = @visit(first, is_running).reversed()
  while pending.pop() is some(place) {
    invariant are_drawn_in(pending, @network) and identical(@network, old @network)
    invariant every finding in @findings { is_confirmed(finding) }
    invariant every finding in @findings { is_kept_in_place(finding, @network) }
    invariant every finding in @findings { will_list_its_cables(finding, @findings, pending) }
    invariant has_other_uplink(@findings)
      or every finding in @findings { is_drawn_port(finding.on, finding.drawn, @network) }
    invariant has_other_uplink(@findings)
      or every next in pending { is_drawn_port(next.on, next.drawn, @network) }

    spec earlier = @findings
    spec rest = pending
    behind = @visit(place, is_running)
    pending.append(behind.reversed())
    prove every on: Socket {
      if is_listed(on, earlier, rest + [place]) or is_listed(on, [], behind) {
        is_listed(on, @findings, pending)
      }
    }

    prove every finding in earlier { will_list_its_cables(finding, @findings, pending) }
    prove will_list_its_cables(@findings[@findings.size - 1], @findings, pending)
  }

  // If all is as drawn, then each port that has a finding is one that the drawing uses.
  prove if are_as_drawn(@findings) {
    every on: Socket {
      if is_listed(on, @findings, []) {
        any child in @network.devices { child.on == on }
      }
    }
  }
}

// The findings in the order of the walk, and then one for each drawn device that it didn't get to.
pub fn Walk.comparison(self) -> List<Finding> {
  claim covers_drawing(result, @network)
  claim every finding in @findings { result.has(finding) }
  claim every finding in result {
    @findings.has(finding)
      or any device in @network.devices { finding == Finding.not_reached(device) }
  }

  visited = Set.of(@findings.filter_map(finding => finding.drawn))
  unvisited = @network.devices.filter(device => not visited.has(device))
  @findings + unvisited.map(Finding.not_reached)
}

// Returns the places right behind this one. It only goes on past a device that's as drawn, since
// the drawing says nothing about what's behind any other.
fn Walk.visit(edit self, place: Place, is_running: Bool) -> List<Place> {
  claim if succeeds and (if place.drawn is some(drawn) { @network.devices.has(drawn) }) {
    are_drawn_in(result, @network)
  }

  claim identical(@network, old @network)
  claim every finding in @findings { (old @findings).has(finding) or is_confirmed(finding) }
  claim if succeeds {
    @findings.last() is some(added)
      and @findings == old @findings + [added]
      and added.on == place.on
      and added.drawn == place.drawn
      and is_confirmed(added)
      and (if added.outcome is :kept(found) { answered_alone(found, place.socket) })
      and will_list_its_cables(added, [], result)
      and (has_other_uplink([added])
        or every next in result { is_drawn_port(next.on, next.drawn, @network) })
  }

  outcome: Outcome = if not place.has_cable {
    :missing
  } else if is_running {
    @look_at(place)
  } else {
    @expose(place)
  }

  @findings.push(Finding { on: place.on, drawn: place.drawn, outcome })

  if outcome is :assigned(identity) | :kept(identity) and place.drawn is some(drawn) {
    status = wire.status(@network.name, identity.serial)
    @findings[@findings.size - 1].uplink = status.uplink
    return @places_behind(identity.serial, drawn, status)
  }

  if not is_running and place.has_cable and place.socket is some(socket) {
    rules.close_port(@network.name, socket)
  }

  []
}

// Finds what's at a place without changing anything. No unconfigured device may be in sight.
fn Walk.look_at(self, place: Place) -> Outcome {
  match wire.neighbors(@network.name, place.socket) {
    [] => :silent
    [station] => judge(station, place.drawn, @known)
    else => :crowded
  }
}

// Opens a place, hides what's behind the device there, and names that device if it's fresh.
fn Walk.expose(self, place: Place) -> Outcome {
  claim if succeeds and result is :assigned(found) | :kept(found) {
    place.drawn is some(drawn)
      and found.model == drawn.model
      and rules.has_address(found.serial, drawn.address)
  }

  claim if succeeds and result is :kept(found) { answered_alone(found, place.socket) }

  network = @network.name
  if place.socket is some(socket) { wire.order(network, :open(socket)) }

  match wire.neighbors(network, place.socket) {
    [] => {
      wire.order(network, :isolate_fresh)
      rules.name_device_in_sight(network, place.drawn, @register_file, @known)
    }
    [station] => {
      close_onward_ports(network, station.identity.serial)

      // A fresh device that's still in sight shares the port, through an unmanaged switch.
      if wire.probe(network) is :nobody { judge(station, place.drawn, @known) } else { :crowded }
    }
    else => :crowded
  }
}

fn close_onward_ports(network: Str, serial: Name) {
  status = wire.status(network, serial)
  for port in status.linked {
    if port != status.uplink { rules.close_port(network, Socket { device: serial, port }) }
  }
}

// Compares a device that already has an address with the one that's drawn in its place.
fn judge(station: Station, drawn: drawing.Device?, known: Register) -> Outcome {
  Station { identity, address } = station
  device = drawn else return :extra(identity)
  if identity.model != device.model { return :wrong_type(identity) }
  if address != device.address { return :wrong_address(station) }
  if known.rival(address, identity.serial) is some(by) { return :taken(identity, by) }
  :kept(identity)
}

// A place for each port of a device that has a cable leading onward, or is drawn with one.
fn Walk.places_behind(self, serial: Name, parent: drawing.Device, status: Status) -> List<Place> {
  claim every place in result {
    place.socket is some(real)
      and real.device == serial
      and place.on == Socket { device: parent.name, port: real.port }
      and if place.drawn is some(device) {
        @network.devices.has(device)
          and device.on is some(on)
          and on.device == parent.name
          and real.port == real_port(on.port, parent.uplink, status)
      }
  }

  claim every port in status.linked {
    port == status.uplink
      or any place in result { place.on == Socket { device: parent.name, port } }
  }

  var children = Map<PortNumber, drawing.Device>()
  for device in @network.devices {
    invariant every port, child in children {
      @network.devices.has(child)
        and child.on is some(on)
        and on.device == parent.name
        and port == real_port(on.port, parent.uplink, status)
    }

    if device.on is some(socket) and socket.device == parent.name {
      children[real_port(socket.port, parent.uplink, status)] = device
    }
  }

  cabled = Set.of(status.linked.filter(port => port != status.uplink))
  cabled.union(Set.of(children.keys())).keys().sorted().map(port => Place {
    socket: Socket { device: serial, port },
    on: Socket { device: parent.name, port },
    drawn: children.get(port),
    has_cable: cabled.has(port),
  })
}

// A device with two ports has only one way onward, so the next place in a daisy chain is certain
// even if its two cables are swapped.
fn real_port(drawn_port: PortNumber, drawn_uplink: PortNumber, status: Status) -> PortNumber {
  if status.port_count == 2 and drawn_port == status.uplink { drawn_uplink } else { drawn_port }
}
