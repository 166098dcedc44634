// Works through one network from the computer outward, exposing one place at a time. It does so
// twice: first to see all of the wiring, and then to name the devices that are ready.
//
// Between two places, no unconfigured device can be heard: each port that leads onward from a
// finished device is closed until its turn, and each fresh device that was found is quiet or has
// been named. So whatever appears when a port is opened has to be plugged into that port.
//
// A network with no unconfigured device may be a running line. It has nothing to hide, so the walk
// only asks questions there.
must only panic explicitly

part evidence, holding, naming

import ./chains { Node }
import ./drawing
import ./register { Register }
import ./rules { Outcome }
import ./wire { Identity, Station, Status, Wire }
import ./wiring { Name, PortNumber, Socket }

// One line of the comparison between the drawing and the real wiring.
pub data Finding {
  // The real port, on a device that's called by its drawn name, or else by its serial number. It's
  // none at the computer.
  on: Socket?,
  drawn: drawing.Device?,
  outcome: Outcome,
  uplink: PortNumber? = none,  // The device's real uplink port, unless it's refused.
}

// The finding for a drawn device that has no place in the walk.
pub fn Finding.unvisited(drawn: drawing.Device) -> Finding {
  Finding { on: drawn.on, drawn, outcome: if drawn.is_fitted { :not_reached } else { :not_fitted } }
}

type Place {
  parent: Int?,     // The position of the visit to the device that has the port.
  socket: Socket?,  // The port that exposes it, by serial number. The computer has none to switch.
  on: Socket?,      // The same port, as in a Finding.
  drawn: drawing.Device?,
  has_cable: Bool,
}

// What was found at one place.
type Visit {
  place: Place,
  outcome: Outcome,
  status: Status? = none,  // The ports of the device there, if one could be told apart.
  blocker: Name? = none,   // The first device on the way from the computer that isn't accepted.
}

fn Visit.finding(self) -> Finding {
  uplink: PortNumber? = if @outcome.is_accepted() { @status?.uplink } else { none }
  Finding { on: @place.on, drawn: @place.drawn, outcome: @outcome, uplink }
}

pub type Walk {
  network: read drawing.Network,
  known: read Register,  // The register, with every address that was in use when the run began.
  visits: List<Visit> = [],
}

pub fn Walk.new(network: drawing.Network, known: Register) -> Walk { Walk { network, known } }

// Compares the wiring with the drawing, and gives no address. All ports have to be open beforehand,
// and some are left closed. If it fails, what it has found so far is kept.
pub fn Walk.look(edit self) {
  is_running = wire.probe(@network.name) is :nobody
  if not is_running { wire.order(@network.name, :isolate_fresh) }

  first = Place {
    parent: none,
    socket: none,
    on: none,
    drawn: @network.first_fitted(),
    has_cable: true,
  }

  var pending: List<Place> = [first]
  while pending.pop() is some(place) { pending.append(@visit(place, is_running).reversed()) }

  @hold_back()
}

// The findings in the order of the walk, and then one for each drawn device that it didn't get to.
// After a stop, that includes any that seemed ready, but wasn't named.
pub fn Walk.comparison(self, has_stopped: Bool) -> List<Finding> {
  claim covers_drawing(result, @network)

  findings =
    @visits.filter(visit => not (has_stopped and visit.outcome is :ready(_))).map(Visit.finding)
  visited = Set.of(findings.filter_map(finding => finding.drawn))
  unvisited = @network.devices.filter(device => not visited.has(device))
  findings + unvisited.map(Finding.unvisited)
}

// Returns the places right behind this one. It goes on past any device that it can tell apart.
fn Walk.visit(edit self, place: Place, is_running: Bool) -> List<Place> {
  network = @network.name
  outcome: Outcome = if not place.has_cable {
    :missing
  } else if is_running {
    @look_at(place)
  } else {
    @expose(place)
  }

  found = outcome.device() else {
    @visits.push(Visit { place, outcome })
    if not is_running and place.has_cable { place.close(network) }
    return []
  }

  status = wire.status(network, found.serial)
  @visits.push(Visit { place, outcome, status })
  @places_behind(@visits.size - 1, found.serial, place.drawn, status)
}

fn Place.open(self, network: Str) {
  if @socket is some(socket) { wire.order(network, :open(socket)) }
}

fn Place.close(self, network: Str) {
  if @socket is some(socket) { rules.close_port(network, socket) }
}

// Finds what's at a place without changing anything. No unconfigured device may be in sight.
fn Walk.look_at(self, place: Place) -> Outcome {
  match wire.neighbors(@network.name, place.socket) {
    [] => :silent
    [station] => judge(station, place.drawn, @known)
    else => :crowded
  }
}

// Opens a place, and hides what's behind the device there, which is left quiet if it's fresh. Fresh
// devices have to be isolated beforehand.
fn Walk.expose(self, place: Place) -> Outcome {
  network = @network.name
  place.open(network)
  match wire.neighbors(network, place.socket) {
    [] => {
      outcome = rules.judge_device_in_sight(network, place.drawn, @known)
      if outcome.device() is some(found) { wire.order(network, :keep_quiet(found.serial)) }
      outcome
    }
    [station] => {
      close_onward_ports(network, station.identity.serial)

      // A fresh device that can still be heard shares the port, through an unmanaged switch.
      if wire.probe(network) is :nobody { judge(station, place.drawn, @known) } else { :crowded }
    }
    else => :crowded
  }
}

fn close_onward_ports(network: Str, serial: Name) {
  status = wire.status(network, serial)
  for port in status.linked {
    if port != status.uplink { rules.close_port(network, Socket { device: serial, port }) }
  }
}

// Compares a device that already has an address with the one that's drawn in its place.
fn judge(station: Station, drawn: drawing.Device?, known: Register) -> Outcome {
  Station { identity, address } = station
  device = drawn else return :extra(identity)
  if identity.model != device.model { return :wrong_type(identity) }
  if address != device.address { return :wrong_address(station) }
  if known.rival(address, identity.serial) is some(by) { return :taken(identity, by) }
  :kept(identity)
}

// A place for each port of a device that has a cable leading onward, or is drawn with one.
fn Walk.places_behind(
  self,
  at: Int,
  serial: Name,
  drawn: drawing.Device?,
  status: Status,
) -> List<Place> {
  claim every port in status.linked {
    port == status.uplink
      or any place in result { place.on == Socket { device: drawn?.name else serial, port } }
  }

  children = if drawn is some(parent) { @children_by_port(parent, status) } else { Map() }
  cabled = Set.of(status.linked.filter(port => port != status.uplink))
  cabled.union(Set.of(children.keys())).keys().sorted().map(port => Place {
    parent: at,
    socket: Socket { device: serial, port },
    on: Socket { device: drawn?.name else serial, port },
    drawn: children.get(port),
    has_cable: cabled.has(port),
  })
}

// The fitted devices that are drawn on `parent`, by their ports on the device that's in its place.
fn Walk.children_by_port(
  self,
  parent: drawing.Device,
  status: Status,
) -> Map<PortNumber, drawing.Device> {
  var children = Map<PortNumber, drawing.Device>()
  for device in @network.devices {
    invariant every port, child in children {
      @network.devices.has(child)
        and child.is_fitted
        and child.on is some(on)
        and on.device == parent.name
        and port == real_port(on.port, parent.uplink, status)
    }

    if device.is_fitted and device.on is some(socket) and socket.device == parent.name {
      children[real_port(socket.port, parent.uplink, status)] = device
    }
  }

  children
}

// A device with two ports has only one way onward, so the next place in a daisy chain is certain
// even if its two cables are swapped.
fn real_port(drawn_port: PortNumber, drawn_uplink: PortNumber, status: Status) -> PortNumber {
  if status.port_count == 2 and drawn_port == status.uplink { drawn_uplink } else { drawn_port }
}
