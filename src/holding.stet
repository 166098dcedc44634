// Holds back the fresh devices that look right by themselves, but whose places can't be trusted.
part of walk

// The whole network has to have been seen.
fn Walk.hold_back(edit self) {
  proved require are_parents_first(@visits)
  claim are_holds(old @visits, @visits)
  claim are_held_if_blocked(@visits, @visits.size)
  claim are_counted(old @visits, @visits, drawn_chains.members(@network), @visits.size)

  @hold_wrong_chains()
  spec counted = @visits
  for at in 0..@visits.size {
    invariant are_holds(counted, @visits)

    @hold_if_blocked(at)
  }
}

// With a device missing or added, each one further down its chain would get a neighbor's address.
fn Walk.hold_wrong_chains(edit self) {
  proved require are_parents_first(@visits)
  claim are_holds(old @visits, @visits)
  claim are_counted(old @visits, @visits, drawn_chains.members(@network), @visits.size)

  members = drawn_chains.members(@network)
  next = chains.links(@visits.map(Visit.node))
  for first in 0..@visits.size {
    invariant are_holds(old @visits, @visits)
    invariant are_counted(old @visits, @visits, members, first)

    drawn = @visits[first].place.drawn else continue
    ChainMember { ahead, length } = members.get(drawn.name) else continue
    if not @visits[first].has_chain_device(drawn.model) { continue }
    proof wide_devices_stay(old @visits, @visits, first, ahead)
    if not has_wide_devices_ahead(@visits, first, ahead) { continue }

    chain = chains.follow(next, first)
    if chain.size == length { continue }
    spec earlier = @visits
    for step, at in chain {
      invariant are_holds(old @visits, @visits) and are_holds(earlier, @visits)
      invariant are_left_fresh(@visits, chain[..step])

      if @visits[at].outcome is :ready(found) {
        @visits[at].outcome = :wrong_chain(found, chain.size, length)
      }
    }
  }
}

// Of the first `count` places that were `seen`, take any that holds a device of its drawn type with
// one or two ports, while each place ahead of it in its drawn chain holds one with more. The real
// chain from there is as long as the drawn one from there, or none of it is ready.
spec fn are_counted(
  seen: [Visit],
  now: [Visit],
  members: Map<Name, ChainMember>,
  count: Int,
) -> Bool {
  count <= seen.size and every first in 0..count {
    if seen[first].place.drawn is some(drawn)
        and members.get(drawn.name) is some(member)
        and seen[first].outcome.device()?.model == drawn.model
        and seen[first].status?.port_count is some(1 | 2)
        and are_wide_ahead(seen, first, member.ahead) {
      any chain: List<Int> {
        chains.is_chain(seen.map(Visit.node), first, chain)
          and (chain.size == member.length or are_left_fresh(now, chain))
      }
    }
  }
}

// Each of the `count` places ahead of the one at `at` holds a device of its drawn type with more
// than two ports.
spec fn are_wide_ahead(visits: [Visit], at: Int, count: Size) -> Bool {
  count == 0
    or (0 <= at < visits.size
      and visits[at].place.parent is some(parent)
      and 0 <= parent < visits.size
      and visits[parent].place.drawn is some(drawn)
      and visits[parent].outcome.device()?.model == drawn.model
      and visits[parent].status is some(status)
      and status.port_count > 2
      and are_wide_ahead(visits, parent, count - 1))
}

spec fn are_left_fresh(visits: [Visit], chain: [Int]) -> Bool {
  every at in chain {
    0 <= at < visits.size and visits[at].outcome is not :ready(_)
  }
}

// The device here has this type, and at most one way onward.
fn Visit.has_chain_device(self, model: Name) -> Bool {
  @outcome.device()?.model == model and @status is some(status) and status.port_count <= 2
}

// The device here has its drawn type, and more than one way onward.
fn Visit.has_wide_device(self) -> Bool {
  @place.drawn is some(drawn)
    and @outcome.device()?.model == drawn.model
    and @status is some(status)
    and status.port_count > 2
}

// A count passes over the wide devices at a chain's start, and only those.
fn has_wide_devices_ahead(visits: [Visit], first: Int, count: Size) -> Bool {
  proved require 0 <= first < visits.size and are_parents_first(visits)
  claim result == are_wide_ahead(visits, first, count)

  var at = first
  for passed in 0..count {
    invariant are_wide_ahead(visits, first, count) == are_wide_ahead(visits, at, count - passed)

    at = visits[at].place.parent else return false
    if not visits[at].has_wide_device() { return false }
  }

  true
}

// A place with no cable is no part of the real tree.
fn Visit.node(self) -> Node {
  Node {
    parent: if @place.has_cable { @place.parent } else { none },
    model: @outcome.device()?.model,
  }
}

// Finds one visit's blocker. Those before it have to have theirs already.
fn Walk.hold_if_blocked(edit self, at: Int) {
  proved require 0 <= at < @visits.size and are_parents_first(@visits)
  claim are_holds(old @visits, @visits)
  claim every other in 0..@visits.size { other == at or @visits[other] == (old @visits)[other] }
  claim is_held_if_blocked(@visits, at)

  blocker: Name? = if @visits[at].place.parent is some(parent) {
    @visits[parent].blocker_behind()
  } else {
    none
  }

  edit visit = @visits[at]
  visit.blocker = blocker
  if blocker is some(by) and visit.outcome is :ready(found) {
    visit.outcome = :held_back(found, by)
  }
}

// The blocker of whatever is plugged into this visit's device.
fn Visit.blocker_behind(self) -> Name? {
  if @blocker is not none or @outcome.is_accepted() { return @blocker }
  @place.drawn?.name else @outcome.device()?.serial
}

// This holds of the first `count` visits.
spec fn are_held_if_blocked(visits: [Visit], count: Int) -> Bool {
  opaque
  count <= visits.size and every at in 0..count { is_held_if_blocked(visits, at) }
}

// A visit has no blocker only if the device in front of it is accepted, and has none itself. So
// that goes for each device back to the computer. One that has a blocker isn't ready.
spec fn is_held_if_blocked(visits: [Visit], at: Int) -> Bool {
  0 <= at < visits.size
    and if visits[at].blocker is not none {
      visits[at].outcome is not :ready(_)
    } else if visits[at].place.parent is some(parent) {
      0 <= parent < at
        and visits[parent].blocker is none
        and visits[parent].outcome is :assigned(_) | :ready(_) | :kept(_)
    } else {
      true
    }
}
