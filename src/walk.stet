// Works through one network from the computer outward, exposing one place at a time.
//
// Between two places, no unconfigured device is in sight: each port that leads onward from a
// finished device is closed until its turn, and is closed again if its device is refused. So
// whatever appears when a port is opened has to be plugged into that port.
import ./drawing
import ./register { Register }
import ./rules { Outcome }
import ./wire { Identity, Station, Status, Wire }
import ./wiring { Name, PortNumber, Socket }

// One line of the comparison between the drawing and the real wiring.
pub data Finding {
  // The real port, on a device that's called by its drawn name. It's none at the computer.
  on: Socket?,
  drawn: drawing.Device?,
  outcome: Outcome,
  uplink: PortNumber? = none,  // The device's real uplink port, if it could be asked.
}

pub fn Finding.not_reached(drawn: drawing.Device) -> Finding {
  Finding { on: drawn.on, drawn, outcome: :not_reached }
}

// No drawn device is left out.
pub spec fn covers_drawing(findings: [Finding], network: drawing.Network) -> Bool {
  every device in network.devices {
    any finding in findings { finding.drawn == device }
  }
}

// A device that's reported as configured is of the drawn type, and has the drawn address.
pub spec fn is_confirmed(finding: Finding) -> Bool {
  if finding.outcome is :assigned(found) | :kept(found) {
    finding.drawn is some(drawn)
      and found.model == drawn.model
      and rules.has_address(found.serial, drawn.address)
  }
}

// Such a device was asked for its ports. Its finding has the uplink that it named, and each of its
// other cables has a finding too.
pub spec fn lists_its_cables(finding: Finding, findings: [Finding]) -> Bool {
  will_list_its_cables(finding, findings, [])
}

// The same, where a cable may still be among the `pending` places.
spec fn will_list_its_cables(finding: Finding, findings: [Finding], pending: [Place]) -> Bool {
  if finding.outcome is :assigned(found) | :kept(found) and finding.drawn is some(drawn) {
    any Wire.send(_, question) returned :reply(:status(status)) {
      question == :status(found.serial)
        and finding.uplink == status.uplink
        and every port in status.linked {
          port == status.uplink or is_listed(Socket { device: drawn.name, port }, findings, pending)
        }
    }
  }
}

spec fn is_listed(on: Socket, findings: [Finding], pending: [Place]) -> Bool {
  opaque
  (any finding in findings { finding.on == on }) or any place in pending { place.on == on }
}

// A place that's still to be visited.
type Place {
  socket: Socket?,  // The port that exposes it, by serial number. The computer has none to switch.
  on: Socket?,      // The same port, as in a Finding.
  drawn: drawing.Device?,
  has_cable: Bool,
}

spec fn are_drawn_in(places: [Place], network: drawing.Network) -> Bool {
  every place in places {
    place.socket is some(real)
      and if place.drawn is some(device) {
        network.devices.has(device) and rules.is_drawn_on(network, device, real)
      }
  }
}

pub type Walk {
  network: read drawing.Network,
  register_file: Path,
  known: read Register,  // The register, with every address that was in use when the run began.
  findings: List<Finding> = [],
}

pub fn Walk.new(network: drawing.Network, register_file: Path, known: Register) -> Walk {
  Walk { network, register_file, known }
}

// All ports have to be open beforehand, and some are left closed. If it fails, what it has found so
// far is kept.
pub fn Walk.run(edit self) {
  proved require @findings.is_empty()
  claim identical(@network, old @network)
  claim every finding in @findings { is_confirmed(finding) }
  claim if succeeds {
    every finding in @findings { lists_its_cables(finding, @findings) }
  }

  first = Place { socket: none, on: none, drawn: @network.devices[0], has_cable: true }
  var pending = @visit(first).reversed()
  while pending.pop() is some(place) {
    invariant are_drawn_in(pending, @network) and identical(@network, old @network)
    invariant every finding in @findings { is_confirmed(finding) }
    invariant every finding in @findings { will_list_its_cables(finding, @findings, pending) }

    spec earlier = @findings
    spec rest = pending
    behind = @visit(place)
    pending.append(behind.reversed())
    prove every on: Socket {
      if is_listed(on, earlier, rest + [place]) or is_listed(on, [], behind) {
        is_listed(on, @findings, pending)
      }
    }

    prove every finding in earlier { will_list_its_cables(finding, @findings, pending) }
    prove will_list_its_cables(@findings[@findings.size - 1], @findings, pending)
  }
}

// The findings in the order of the walk, and then one for each drawn device that it didn't get to.
pub fn Walk.comparison(self) -> List<Finding> {
  claim covers_drawing(result, @network)
  claim every finding in @findings { result.has(finding) }
  claim every finding in result { @findings.has(finding) or finding.outcome is :not_reached }

  visited = Set.of(@findings.filter_map(finding => finding.drawn))
  unvisited = @network.devices.filter(device => not visited.has(device))
  @findings + unvisited.map(Finding.not_reached)
}

// Returns the places right behind this one. It only goes on past a device that's as drawn, since
// the drawing says nothing about what's behind any other.
fn Walk.visit(edit self, place: Place) -> List<Place> {
  claim if succeeds
      and (place.drawn is none or place.drawn is some(device) and @network.devices.has(device)) {
    are_drawn_in(result, @network)
  }

  claim identical(@network, old @network)
  claim if fails {
    @findings == old @findings
      or (@findings == old @findings + [@findings[@findings.size - 1]]
        and is_confirmed(@findings[@findings.size - 1]))
  }

  claim if succeeds {
    @findings.last() is some(added)
      and @findings == old @findings + [added]
      and added.on == place.on
      and added.drawn == place.drawn
      and is_confirmed(added)
      and will_list_its_cables(added, [], result)
  }

  outcome = if place.has_cable { @expose(place) } else { :missing }
  @findings.push(Finding { on: place.on, drawn: place.drawn, outcome })

  if outcome is :assigned(identity) | :kept(identity) and place.drawn is some(drawn) {
    status = wire.status(@network.name, identity.serial)
    @findings[@findings.size - 1].uplink = status.uplink
    return @places_behind(identity.serial, drawn, status)
  }

  if place.has_cable and place.socket is some(socket) { rules.close_port(@network.name, socket) }
  []
}

// Opens a place, hides what's behind the device there, and names that device if it's fresh.
fn Walk.expose(self, place: Place) -> Outcome {
  claim if succeeds and result is :assigned(found) | :kept(found) {
    place.drawn is some(drawn)
      and found.model == drawn.model
      and rules.has_address(found.serial, drawn.address)
  }

  network = @network.name
  if place.socket is some(socket) { wire.order(network, :open(socket)) }

  match wire.neighbors(network, place.socket) {
    [] => {
      wire.order(network, :isolate_fresh)
      rules.name_device_in_sight(network, place.drawn, @register_file, @known)
    }
    [station] => {
      close_onward_ports(network, station.identity.serial)

      // A fresh device that's still in sight shares the port, through an unmanaged switch.
      if wire.probe(network) is :nobody { judge(station, place.drawn, @known) } else { :crowded }
    }
    else => :crowded
  }
}

fn close_onward_ports(network: Str, serial: Name) {
  status = wire.status(network, serial)
  for port in status.linked {
    if port != status.uplink { rules.close_port(network, Socket { device: serial, port }) }
  }
}

// Compares a device that already has an address with the one that's drawn in its place.
fn judge(station: Station, drawn: drawing.Device?, known: Register) -> Outcome {
  Station { identity, address } = station
  device = drawn else return :extra(identity)
  if identity.model != device.model { return :wrong_type(identity) }
  if address != device.address { return :wrong_address(station) }
  if known.rival(address, identity.serial) is some(by) { return :taken(identity, by) }
  :kept(identity)
}

// A place for each port of a device that has a cable leading onward, or is drawn with one.
fn Walk.places_behind(self, serial: Name, parent: drawing.Device, status: Status) -> List<Place> {
  claim every place in result {
    place.socket is some(real)
      and real.device == serial
      and if place.drawn is some(device) {
        @network.devices.has(device)
          and device.on is some(on)
          and on.device == parent.name
          and real.port == real_port(on.port, parent.uplink, status)
      }
  }

  claim every port in status.linked {
    port == status.uplink
      or any place in result { place.on == Socket { device: parent.name, port } }
  }

  var children = Map<PortNumber, drawing.Device>()
  for device in @network.devices {
    invariant every port, child in children {
      @network.devices.has(child)
        and child.on is some(on)
        and on.device == parent.name
        and port == real_port(on.port, parent.uplink, status)
    }

    if device.on is some(socket) and socket.device == parent.name {
      children[real_port(socket.port, parent.uplink, status)] = device
    }
  }

  cabled = Set.of(status.linked.filter(port => port != status.uplink))
  cabled.union(Set.of(children.keys())).keys().sorted().map(port => Place {
    socket: Socket { device: serial, port },
    on: Socket { device: parent.name, port },
    drawn: children.get(port),
    has_cable: cabled.has(port),
  })
}

// A device with two ports has only one way onward, so the next place in a daisy chain is certain
// even if its two cables are swapped.
fn real_port(drawn_port: PortNumber, drawn_uplink: PortNumber, status: Status) -> PortNumber {
  if status.port_count == 2 and drawn_port == status.uplink { drawn_uplink } else { drawn_port }
}
