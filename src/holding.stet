// Holds back the fresh devices that look right by themselves, but whose places can't be trusted.
part of walk

// The whole network has to have been seen.
fn Walk.hold_back(edit self) {
  for at in 0..@visits.size { @hold_if_blocked(at) }
}

// Finds one visit's blocker. Those before it have to have theirs already.
fn Walk.hold_if_blocked(edit self, at: Int) {
  place = @visits[at].place
  parent = @visits[place.parent else return]
  blocker = if parent.blocker is none and not parent.outcome.is_accepted() {
    place.on?.device
  } else {
    parent.blocker
  }

  edit visit = @visits[at]
  visit.blocker = blocker
  if blocker is some(by) and visit.outcome is :ready(found) {
    visit.outcome = :held_back(found, by)
  }
}
