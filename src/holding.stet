// Holds back the fresh devices that look right by themselves, but whose places can't be trusted:
// first those in a chain of the wrong length, and then those behind a device that isn't accepted.
part of walk

// The whole network has to have been seen.
fn Walk.hold_back(edit self) {
  proved require are_parents_first(@visits)
  claim are_holds(old @visits, @visits)
  claim are_held_if_blocked(@visits, @visits.size)
  claim are_counted(old @visits, @visits, drawn_chains.members(@network), @visits.size)

  @hold_wrong_chains()
  spec counted = @visits
  for at in 0..@visits.size {
    invariant are_holds(counted, @visits)

    @hold_if_blocked(at)
  }
}

// Finds one visit's blocker. Those before it have to have theirs already.
fn Walk.hold_if_blocked(edit self, at: Int) {
  proved require 0 <= at < @visits.size and are_parents_first(@visits)
  claim are_holds(old @visits, @visits)
  claim every other in 0..@visits.size { other == at or @visits[other] == (old @visits)[other] }
  claim is_held_if_blocked(@visits, at)

  blocker: Name? = if @visits[at].place.parent is some(parent) {
    @visits[parent].blocker_behind()
  } else {
    none
  }

  edit visit = @visits[at]
  visit.blocker = blocker
  if blocker is some(by) and visit.outcome is :ready(found) {
    visit.outcome = :held_back(found, by)
  }
}

// The blocker of whatever is plugged into this visit's device.
fn Visit.blocker_behind(self) -> Name? {
  if @blocker is not none or @outcome.is_accepted() { return @blocker }
  @place.drawn?.name else @outcome.device()?.serial
}

// This holds of the first `count` visits.
spec fn are_held_if_blocked(visits: [Visit], count: Int) -> Bool {
  opaque
  count <= visits.size and every at in 0..count { is_held_if_blocked(visits, at) }
}

// A visit has no blocker only if the device in front of it is accepted, and has none itself. So
// that goes for each device back to the computer. One that has a blocker isn't ready.
spec fn is_held_if_blocked(visits: [Visit], at: Int) -> Bool {
  0 <= at < visits.size
    and if visits[at].blocker is not none {
      visits[at].outcome is not :ready(_)
    } else if visits[at].place.parent is some(parent) {
      0 <= parent < at
        and visits[parent].blocker is none
        and visits[parent].outcome is :assigned(_) | :ready(_) | :kept(_)
    } else {
      true
    }
}
