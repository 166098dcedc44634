// Holds back the fresh devices that look right by themselves, but whose places can't be trusted.
part of walk

// The whole network has to have been seen.
fn Walk.hold_back(edit self) {
  @hold_wrong_chains()
  for at in 0..@visits.size { @hold_if_blocked(at) }
}

// With a device missing or added, each one further down its chain would get a neighbor's address.
fn Walk.hold_wrong_chains(edit self) {
  drawn_lengths = chain_lengths(@network)
  next = chains.links(@visits.map(Visit.node))
  for first in 0..@visits.size {
    drawn = @visits[first].place.drawn else continue
    drawn_length = drawn_lengths.get(drawn.name) else continue
    if not @visits[first].has_two_port_device(drawn.model) { continue }

    chain = chains.follow(next, first)
    if chain.size == drawn_length { continue }
    for at in chain {
      if @visits[at].outcome is :ready(found) {
        @visits[at].outcome = :wrong_chain(found, chain.size, drawn_length)
      }
    }
  }
}

fn Visit.has_two_port_device(self, model: Name) -> Bool {
  @outcome.device()?.model == model and @status?.port_count == 2
}

// A place with no cable is no part of the real tree.
fn Visit.node(self) -> Node {
  Node {
    parent: if @place.has_cable { @place.parent } else { none },
    model: @outcome.device()?.model,
  }
}

// The length of each drawn chain, by the name of its first device.
fn chain_lengths(network: drawing.Network) -> Map<Name, Int> {
  fitted = network.devices.filter(device => device.is_fitted)
  var positions = Map<Name, Int>(), lengths = Map<Name, Int>()
  for at, device in fitted { positions[device.name] = at }

  next = chains.links(fitted.map(device => Node {
    parent: if device.on is some(on) { positions.get(on.device) } else { none },
    model: device.model,
  }))

  followers = Set.of(next.values())
  for at, device in fitted {
    if not followers.has(at) { lengths[device.name] = chains.follow(next, at).size }
  }

  lengths
}

// Finds one visit's blocker. Those before it have to have theirs already.
fn Walk.hold_if_blocked(edit self, at: Int) {
  place = @visits[at].place
  parent = @visits[place.parent else return]
  blocker = if parent.blocker is none and not parent.outcome.is_accepted() {
    place.on?.device
  } else {
    parent.blocker
  }

  edit visit = @visits[at]
  visit.blocker = blocker
  if blocker is some(by) and visit.outcome is :ready(found) {
    visit.outcome = :held_back(found, by)
  }
}
