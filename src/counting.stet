// Counts the real chains, and holds back each one whose length isn't the drawn one. With a device
// missing or added, each one further down its chain would get a neighbor's address.
//
// A device of its drawn type is *narrow* if it has one or two ports, and so at most one way onward.
// It's *wide* if it has more. The devices *ahead* of it are those of its drawn chain that are
// nearer the computer.
part of walk

type Width = narrow | wide

// It's none unless the place holds a device of its drawn type.
fn Visit.width(self) -> Width? {
  drawn = try @place.drawn
  if @outcome.device()?.model != drawn.model { return none }
  status = try @status
  if status.port_count <= 2 { :narrow } else { :wide }
}

// A count starts at a narrow device, if every device ahead of it is wide. This is the length that
// the chain should have from there, or none if no count starts at this visit.
fn length_to_count_from(visits: [Visit], at: Int, members: Map<Name, ChainMember>) -> Int? {
  proved require 0 <= at < visits.size and are_parents_first(visits)

  ChainMember { ahead, length } = try members.get(try visits[at].place.drawn?.name)
  is_start = visits[at].width() == :narrow and has_wide_devices_ahead(visits, at, ahead)
  if is_start { length } else { none }
}

// Whether the `count` places ahead of the one at `first` all hold wide devices.
fn has_wide_devices_ahead(visits: [Visit], first: Int, count: Size) -> Bool {
  proved require 0 <= first < visits.size and are_parents_first(visits)
  claim result == are_wide_ahead(visits, first, count)

  var at = first
  for passed in 0..count {
    invariant are_wide_ahead(visits, first, count) == are_wide_ahead(visits, at, count - passed)

    at = visits[at].place.parent else return false
    if visits[at].width() != :wide { return false }
  }

  true
}

// Chains nearer the computer come first, so a device that's in two keeps that one's lengths.
fn Walk.hold_wrong_chains(edit self) {
  proved require are_parents_first(@visits)
  claim are_holds(old @visits, @visits)
  claim are_counted(old @visits, @visits, drawn_chains.members(@network), @visits.size)

  members = drawn_chains.members(@network)
  next = chains.links(@visits.map(Visit.node))
  for first in 0..@visits.size {
    invariant are_holds(old @visits, @visits)
    invariant are_counted(old @visits, @visits, members, first)

    prove every count: Size {
      are_wide_ahead(old @visits, first, count) == are_wide_ahead(@visits, first, count)
    } by {
      wide_devices_stay(old @visits, @visits, first, count)
    }

    if length_to_count_from(@visits, first, members) is some(drawn_length) {
      chain = chains.follow(next, first)
      if chain.size != drawn_length { @hold_chain(chain, drawn_length) }
    }
  }
}

// Holds back the ready devices at these positions.
fn Walk.hold_chain(edit self, chain: [Int], drawn_length: Int) {
  proved require every at in chain { 0 <= at < @visits.size }
  claim are_holds(old @visits, @visits) and are_left_fresh(@visits, chain)

  for at in chain {
    if @visits[at].outcome is :ready(found) {
      @visits[at].outcome = :wrong_chain(found, chain.size, drawn_length)
    }
  }
}

// A place with no cable is no part of the real tree.
fn Visit.node(self) -> Node {
  Node {
    parent: if @place.has_cable { @place.parent } else { none },
    model: @outcome.device()?.model,
  }
}

// The rest is for the claims. It says the rule again in its own terms, so that a slip in the code
// above can't change both.

// Of the first `count` places that were `seen`, take any that holds a device of its drawn type with
// one or two ports, while each place ahead of it in its drawn chain holds one with more. The real
// chain from there is as long as the drawn one from there, or none of it is ready.
spec fn are_counted(
  seen: [Visit],
  now: [Visit],
  members: Map<Name, ChainMember>,
  count: Int,
) -> Bool {
  count <= seen.size and every first in 0..count {
    if seen[first].place.drawn is some(drawn)
        and members.get(drawn.name) is some(member)
        and seen[first].outcome.device()?.model == drawn.model
        and seen[first].status?.port_count is some(1 | 2)
        and are_wide_ahead(seen, first, member.ahead) {
      any chain: List<Int> {
        chains.is_chain(seen.map(Visit.node), first, chain)
          and (chain.size == member.length or are_left_fresh(now, chain))
      }
    }
  }
}

// Each of the `count` places ahead of the one at `at` holds a device of its drawn type with more
// than two ports.
spec fn are_wide_ahead(visits: [Visit], at: Int, count: Size) -> Bool {
  count == 0
    or (0 <= at < visits.size
      and visits[at].place.parent is some(parent)
      and 0 <= parent < visits.size
      and visits[parent].place.drawn is some(drawn)
      and visits[parent].outcome.device()?.model == drawn.model
      and visits[parent].status is some(status)
      and status.port_count > 2
      and are_wide_ahead(visits, parent, count - 1))
}

spec fn are_left_fresh(visits: [Visit], chain: [Int]) -> Bool {
  every at in chain {
    0 <= at < visits.size and visits[at].outcome is not :ready(_)
  }
}

proof fn wide_devices_stay(was: [Visit], now: [Visit], at: Int, count: Size) {
  require are_updates(was, now)
  claim are_wide_ahead(was, at, count) == are_wide_ahead(now, at, count)

  if count > 0 and was.get(at)?.place.parent is some(parent) {
    wide_devices_stay(was, now, parent, count - 1)
  }
}

// The holds change nothing that a count goes by.
proof fn counts_stay(was: [Visit], now: [Visit]) {
  require are_updates(was, now)
  claim every members: Map<Name, ChainMember> {
    if are_counted(was, now, members, now.size) { are_counted(now, now, members, now.size) }
  }

  prove now.map(Visit.node) == was.map(Visit.node)
  prove every at in 0..was.size {
    every count: Size {
      are_wide_ahead(was, at, count) == are_wide_ahead(now, at, count)
    }
  }
}
