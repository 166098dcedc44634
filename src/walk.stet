// Works through one network from the computer outward, exposing one place at a time. The first pass
// sees all of the wiring, and the second names the devices that are ready. A look, as with --look,
// ends after the first.
//
// Between two places, no unconfigured device can be heard: each port that leads onward from a
// finished device is closed until its turn, and each fresh device that was found is quiet or has
// been named. So whatever appears when a port is opened has to be plugged into that port.
//
// A network with no unconfigured device may be a running line. It has nothing to hide, so the walk
// only asks questions there.
must only panic explicitly

part counting, evidence, holding, invariants, naming

import ./chains { Node }
import ./drawing
import ./drawn_chains { ChainMember }
import ./judging { Outcome, judge_configured, judge_fresh }
import ./register { Register }
import ./rules
import ./run_options { RunOptions }
import ./wire { Identity, NoAnswer, Status, Wire }
import ./wiring { Address, Name, PortNumber, Socket }

// One line of the comparison between the drawing and the real wiring.
pub data Finding {
  // The real port, on a device that's called by its drawn name, or else by its serial number. It's
  // none at the computer.
  on: Socket?,
  drawn: drawing.Device?,
  outcome: Outcome,
  uplink: PortNumber? = none,  // The device's real uplink port, unless it's refused.
}

// The finding for a drawn device that has no place in the walk.
pub fn Finding.unvisited(drawn: drawing.Device) -> Finding {
  Finding { on: drawn.on, drawn, outcome: if drawn.is_fitted { :not_reached } else { :not_fitted } }
}

type Place {
  parent: Int?,     // The position of the visit to the device that has the port.
  socket: Socket?,  // The port that exposes it, by serial number. The computer has none to switch.
  on: Socket?,      // The same port, as in a Finding.
  drawn: drawing.Device?,
  has_cable: Bool,
}

// What was found at one place.
type Visit {
  place: Place,
  outcome: Outcome,
  status: Status? = none,  // The ports of the device there, if one could be told apart.
  blocker: Name? = none,   // The first device on the way from the computer that isn't accepted.
}

fn Visit.finding(self) -> Finding {
  uplink: PortNumber? = if @outcome.is_accepted() { @status?.uplink } else { none }
  Finding { on: @place.on, drawn: @place.drawn, outcome: @outcome, uplink }
}

pub type Walk {
  network: read drawing.Network,
  known: read Register,  // The register, with every address that was in use when the run began.
  visits: List<Visit> = [],
}

pub fn Walk.new(network: drawing.Network, known: Register) -> Walk { Walk { network, known } }

// All ports have to be open beforehand, and some are left closed. If it fails, what it has found so
// far is kept.
pub fn Walk.run(edit self, options: RunOptions) {
  proved require @visits.is_empty()
  claim every finding in @findings() { is_confirmed(finding) }
  claim if succeeds {
    every finding in @findings() {
      is_kept_in_place(finding, @findings(), @network) and lists_its_cables(finding, @findings())
    }
  }

  claim if succeeds and are_as_drawn(@findings()) {
    every finding in @findings() { is_cabled_as_drawn(finding, @network) }
  }

  // A run leaves no device merely ready.
  claim if succeeds and not options.is_look {
    every finding in @findings() { finding.outcome is not :ready(_) }
  }

  // An address goes only to a device that the first pass found ready for it.
  claim before Wire.send(_, request) {
    if request is :assign(serial, address) {
      any Walk.first_pass(seen) returned _ {
        any visit in seen.visits { visit.is_ready_for(serial, address) }
      }
    }
  }

  // `configure` spells these rules out, and its proof starts from here.
  claim rules.are_all_answered() or fails NoAnswer
  claim before Wire.send(to, request) {
    to == (old @network).name
      and rules.are_all_answered()
      and spares_own_connection(to, request)
      and closes_only_after_fresh_device(request)
      and assigns_only_reserved_address(request, options.register_file, old @known)
      and assigns_only_exposed_device(to, request, old @network)
      and not (options.is_look and request is :assign(_, _))
  }

  @first_pass()
  prove rules.has_seen_fresh_device() or every visit in @visits { visit.outcome is not :ready(_) }
  if not options.is_look { @second_pass(options.register_file) }
}

fn Walk.findings(self) -> List<Finding> { @visits.map(Visit.finding) }

// Compares the wiring with the drawing, and gives no address.
fn Walk.first_pass(edit self) {
  proved require @visits.is_empty()
  claim before Wire.send(to, request) {
    to == (old @network).name and rules.are_all_answered() and match request {
      :close(socket) => rules.is_safe_to_close(to, socket) and rules.has_seen_fresh_device()
      :isolate_fresh => rules.has_seen_fresh_device()
      :assign(_, _) => false
      else => true
    }
  }

  claim are_heard(@visits)
  claim are_unnamed(@visits)
  claim rules.are_all_answered() or fails NoAnswer
  claim if succeeds { is_tree(@visits, @network) and has_every_cable(@visits, []) }
  claim every visit in @visits {
    visit.outcome is not :ready(_) or rules.has_seen_fresh_device()
  }

  claim if succeeds { are_held_if_blocked(@visits, @visits.size) }
  claim if drawn_chains.members(@network) returns members {
    if succeeds { are_counted(@visits, @visits, members, @visits.size) }
  }

  @visit_every_place()
  spec seen = @visits
  @hold_back()
  proof counts_stay(seen, @visits)
}

// Goes depth first, by port number, so each visit comes after its parent's.
fn Walk.visit_every_place(edit self) {
  proved require @visits.is_empty()
  claim are_heard(@visits)
  claim are_unnamed(@visits)
  claim rules.are_all_answered() or fails NoAnswer
  claim if succeeds { is_tree(@visits, @network) and has_every_cable(@visits, []) }

  is_running = wire.probe(@network.name) is :nobody
  if not is_running { wire.order(@network.name, :isolate_fresh) }

  first = Place {
    parent: none,
    socket: none,
    on: none,
    drawn: @network.first_fitted(),
    has_cable: true,
  }

  var pending: List<Place> = [first]
  while pending.pop() is some(place) {
    invariant are_heard(@visits)
    invariant rules.are_all_answered()
    invariant are_unnamed(@visits) and is_tree(@visits, @network)
    invariant can_follow(pending, @visits, @network) and has_every_cable(@visits, pending)

    visit = @visit(place, is_running)
    behind = @places_behind(visit, @visits.size)
    proof tree_grows(@visits, pending + [place], visit, behind, @network)
    proof cables_stay_listed(@visits, pending + [place], visit, behind)
    @visits.push(visit)
    pending.append(behind.reversed())
  }
}

// The findings in the order of the walk, and then one for each drawn device that it didn't get to.
// After a stop, that includes any that seemed ready, but wasn't named.
pub fn Walk.comparison(self, has_stopped: Bool) -> List<Finding> {
  claim covers_drawing(result, @network)
  claim if has_stopped {
    every finding in result { finding.outcome is not :ready(_) }
  } else {
    every finding in @findings() { result.has(finding) }
  }

  claim every finding in result {
    @findings().has(finding)
      or any device in @network.devices { finding == Finding.unvisited(device) }
  }

  findings = @findings().filter(finding => not (has_stopped and finding.outcome is :ready(_)))
  visited = Set.of(findings.filter_map(finding => finding.drawn))
  unvisited = @network.devices.filter(device => not visited.has(device))
  findings + unvisited.map(Finding.unvisited)
}

// It leaves the place open if it can tell a device apart there, so that the walk can go on past it.
fn Walk.visit(self, place: Place, is_running: Bool) -> Visit {
  claim rules.are_all_answered() or fails NoAnswer
  claim if succeeds { is_heard(result) }
  claim if succeeds {
    identical(result.place, place) and is_unnamed(result.outcome, place.drawn)
  }

  network = @network.name
  outcome: Outcome = if not place.has_cable {
    :missing
  } else if is_running {
    @read_running_line(place)
  } else {
    @expose(place)
  }

  found = outcome.device() else {
    if not is_running and place.has_cable { place.close(network) }
    return Visit { place, outcome }
  }

  Visit { place, outcome, status: wire.status(network, found.serial) }
}

fn Place.open(self, network: Str) {
  if @socket is some(socket) { wire.order(network, :open(socket)) }
}

fn Place.close(self, network: Str) {
  if @socket is some(socket) { rules.close_port(network, socket) }
}

// Finds what's at a place without changing anything. No unconfigured device may be in sight.
fn Walk.read_running_line(self, place: Place) -> Outcome {
  match wire.neighbors(@network.name, place.socket) {
    [] => :silent
    [station] => judge_configured(station, place.drawn, @known)
    else => :crowded
  }
}

// Opens a place, and hides what's behind the device there, which is left quiet if it's fresh. Fresh
// devices have to be isolated beforehand.
fn Walk.expose(self, place: Place) -> Outcome {
  claim if succeeds { rests_on_answers(result, place) }
  claim if succeeds { is_unnamed(result, place.drawn) }

  network = @network.name
  place.open(network)
  match wire.neighbors(network, place.socket) {
    [] => {
      outcome = judge_fresh(wire.probe(network), place.drawn, @known)
      if outcome.device() is some(found) { wire.order(network, :keep_quiet(found.serial)) }
      outcome
    }
    [station] => {
      close_onward_ports(network, station.identity.serial)

      // A fresh device that can still be heard shares the port, through an unmanaged switch.
      if wire.probe(network) is :nobody {
        judge_configured(station, place.drawn, @known)
      } else {
        :crowded
      }
    }
    else => :crowded
  }
}

fn close_onward_ports(network: Str, serial: Name) {
  status = wire.status(network, serial)
  for port in status.linked {
    if port != status.uplink { rules.close_port(network, Socket { device: serial, port }) }
  }
}

// A place for each port of the visit's device that has a cable leading onward, or is drawn with
// one. `at` is the visit's position.
fn Walk.places_behind(self, visit: Visit, at: Int) -> List<Place> {
  claim every place in result { place.parent == at and is_behind(place, visit, @network) }
  claim has_its_cables(visit, [], result)

  (some(Identity { serial, .. }), some(status)) =
    (visit.outcome.device(), visit.status) else return []
  drawn = visit.place.drawn
  children = if drawn is some(parent) { @children_by_port(parent, status) } else { Map() }
  cabled = Set.of(status.linked.filter(port => port != status.uplink))
  cabled.union(Set.of(children.keys())).keys().sorted().map(port => Place {
    parent: at,
    socket: Socket { device: serial, port },
    on: Socket { device: drawn?.name else serial, port },
    drawn: children.get(port),
    has_cable: cabled.has(port),
  })
}

// The fitted devices that are drawn on `parent`, by their ports on the device that's in its place.
fn Walk.children_by_port(
  self,
  parent: drawing.Device,
  status: Status,
) -> Map<PortNumber, drawing.Device> {
  claim every port, child in result { is_drawn_for(child, port, parent, status, @network) }

  var children = Map<PortNumber, drawing.Device>()
  for device in @network.devices {
    if device.is_fitted and device.on is some(socket) and socket.device == parent.name {
      children[real_port(socket.port, parent.uplink, status)] = device
    }
  }

  children
}

// A device with two ports has only one way onward, so the next place in a daisy chain is certain
// even if its two cables are swapped.
fn real_port(drawn_port: PortNumber, drawn_uplink: PortNumber, status: Status) -> PortNumber {
  if status.port_count == 2 and drawn_port == status.uplink { drawn_uplink } else { drawn_port }
}
