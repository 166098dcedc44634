// What's known of the visits as the walk goes on. These terms are only for the walk's own proof.
part of walk

spec fn are_heard(visits: [Visit]) -> Bool {
  every visit in visits { is_heard(visit) }
}

// The outcome and the ports are what the device in that place said.
spec fn is_heard(visit: Visit) -> Bool {
  rests_on_answers(visit.outcome, visit.place)
    and if visit.outcome.device() is some(found) {
      visit.status is some(status)
        and Wire.send(request: :status(found.serial)) returned :reply(:status(status))
    }
}

spec fn rests_on_answers(outcome: Outcome, place: Place) -> Bool {
  if place.drawn is some(drawn) {
    (if outcome is :kept(found) {
      rules.has_address(found.serial, drawn.address) and answered_alone(found, place.socket)
    }) and if outcome is :ready(found) { was_heard_alone(found, drawn.uplink) }
  }
}

spec fn are_unnamed(visits: [Visit]) -> Bool {
  every visit in visits { is_unnamed(visit.outcome, visit.place.drawn) }
}

// It's something that the first pass can find, where this device is drawn.
spec fn is_unnamed(outcome: Outcome, drawn: drawing.Device?) -> Bool {
  outcome is not :assigned(_) | :not_fitted
    and if outcome is :ready(found) | :kept(found) {
      drawn is some(device) and found.model == device.model
    }
}

// The first visit is at the computer, and each later one is right behind an earlier one.
spec fn is_tree(visits: [Visit], network: drawing.Network) -> Bool {
  opaque
  every at in 0..visits.size { is_placed(visits[at].place, visits, at, network) }
}

// Any of the `pending` places can be visited next.
spec fn can_follow(pending: [Place], visits: [Visit], network: drawing.Network) -> Bool {
  opaque
  (visits.size > 0 or pending.size <= 1)
    and every place in pending { is_placed(place, visits, visits.size, network) }
}

proof fn tree_grows(
  visits: [Visit],
  pending: [Place],
  added: Visit,
  behind: [Place],
  network: drawing.Network,
) {
  require pending.size > 0 and pending[pending.size - 1] == added.place
  require is_tree(visits, network) and can_follow(pending, visits, network)
  require every place in behind {
    place.parent == visits.size and is_behind(place, added, network)
  }

  claim is_tree(visits + [added], network)
  claim can_follow(pending[..pending.size - 1] + behind.reversed(), visits + [added], network)
}

// The place is where it should be, if it comes after this many of the visits.
spec fn is_placed(place: Place, visits: [Visit], count: Int, network: drawing.Network) -> Bool {
  (if place.drawn is some(device) { network.devices.has(device) and device.is_fitted })
    and if place.parent is some(parent) {
      0 <= parent < count <= visits.size and is_behind(place, visits[parent], network)
    } else {
      count == 0
        and place.socket is none
        and place.on is none
        and place.drawn == network.first_fitted()
    }
}

// The place is a port of the device that `parent` found, and has what's drawn for that port.
spec fn is_behind(place: Place, parent: Visit, network: drawing.Network) -> Bool {
  parent.outcome.device() is some(found)
    and parent.status is some(status)
    and place.socket is some(real)
    and real.device == found.serial
    and place.on == Socket { device: parent.place.drawn?.name else found.serial, port: real.port }
    and if place.drawn is some(child) {
      parent.place.drawn is some(above) and is_drawn_for(child, real.port, above, status, network)
    }
}

spec fn is_drawn_for(
  child: drawing.Device,
  port: Int,
  parent: drawing.Device,
  status: Status,
  network: drawing.Network,
) -> Bool {
  network.devices.has(child)
    and child.is_fitted
    and child.on is some(on)
    and on.device == parent.name
    and port == real_port(on.port, parent.uplink, status)
}

// Each onward cable has a visit, or is among the `pending` places.
spec fn has_every_cable(visits: [Visit], pending: [Place]) -> Bool {
  opaque
  every visit in visits { has_its_cables(visit, visits, pending) }
}

spec fn has_its_cables(visit: Visit, visits: [Visit], pending: [Place]) -> Bool {
  if visit.outcome.device() is some(found) and visit.status is some(status) {
    every port in status.linked {
      port == status.uplink
        or is_coming(
          Socket { device: visit.place.drawn?.name else found.serial, port },
          visits,
          pending,
        )
    }
  }
}

spec fn is_coming(on: Socket, visits: [Visit], pending: [Place]) -> Bool {
  opaque
  (any visit in visits { visit.place.on == on }) or any place in pending { place.on == on }
}

proof fn cables_stay_listed(visits: [Visit], pending: [Place], added: Visit, behind: [Place]) {
  require pending.size > 0 and pending[pending.size - 1] == added.place
  require has_every_cable(visits, pending) and has_its_cables(added, [], behind)
  claim has_every_cable(visits + [added], pending[..pending.size - 1] + behind.reversed())
}

spec fn are_parents_first(visits: [Visit]) -> Bool {
  every at in 0..visits.size {
    if visits[at].place.parent is some(parent) {
      0 <= parent < at and visits[parent].outcome.device() is not none
    }
  }
}

// Nothing has changed but the blockers, and the outcomes of devices that were ready.
spec fn are_updates(was: [Visit], now: [Visit]) -> Bool {
  now.size == was.size and every at in 0..was.size { is_update(was[at], now[at]) }
}

spec fn is_update(was: Visit, now: Visit) -> Bool {
  now.place == was.place
    and now.status == was.status
    and (now.outcome == was.outcome
      or (was.outcome is :ready(found)
        and now.outcome.device() == found
        and now.outcome is :assigned(_) | :taken(_, _) | :wrong_chain(_, _, _) | :held_back(_, _)))
}

// The same, where none has been named.
spec fn are_holds(was: [Visit], now: [Visit]) -> Bool {
  are_updates(was, now) and every at in 0..was.size {
    now[at].outcome == was[at].outcome or not now[at].outcome.is_accepted()
  }
}

// The rest are what `configure` claims of each request.

spec fn spares_own_connection(to: Str, request: wire.Request) -> Bool {
  if request is :close(socket) { rules.is_safe_to_close(to, socket) }
}

spec fn closes_only_after_fresh_device(request: wire.Request) -> Bool {
  if request is :close(_) | :isolate_fresh { rules.has_seen_fresh_device() }
}

// The file has the address for this device, and no other had it when the run began.
spec fn assigns_only_reserved_address(
  request: wire.Request,
  register_file: Path,
  known: Register,
) -> Bool {
  if request is :assign(serial, address) {
    register.reserve_in_file(file: register_file, address: address, serial: serial) returned _
      and known.rival(address, serial) is none
  }
}

// The device is alone in sight, in the place that the address is drawn for.
spec fn assigns_only_exposed_device(
  to: Str,
  request: wire.Request,
  network: drawing.Network,
) -> Bool {
  if request is :assign(serial, address) {
    rules.is_none_quiet() and any device in network.devices {
      device.is_fitted
        and device.address == address
        and rules.is_alone_in_sight(to, serial, device)
        and rules.is_exposed(network, device)
    }
  }
}
