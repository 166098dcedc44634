// The second pass, which gives the addresses once all of the wiring has been seen.
part of walk

// Names the devices that the first pass found ready. It goes on only past accepted devices, so any
// other fresh one stays behind a closed port. If it fails, what it has done so far is kept.
fn Walk.second_pass(edit self, register_file: Path) {
  proved require is_tree(@visits, @network) and are_unnamed(@visits)
  claim are_named(old @visits, @visits)
  claim if succeeds {
    every visit in @visits { visit.outcome is not :ready(_) }
  }

  claim before Wire.send(to, request) {
    if request is :assign(serial, address) {
      any at in 0..(old @visits).size { has_its_turn(old @visits, at, to, serial, address) }
    }
  }

  claim before Wire.send(to, request) {
    to == (old @network).name
      and rules.are_all_answered()
      and spares_own_connection(to, request)
      and assigns_only_reserved_address(request, register_file, old @known)
      and (any visit in old @visits { visit.outcome is :ready(_) })
      and if request is :assign(_, _) {
        Wire.send(request: :open_all) returned :reply(:opened(_)) and rules.is_none_quiet()
      }
  }

  claim rules.are_all_answered() or fails NoAnswer

  if @visits.all(visit => visit.outcome is not :ready(_)) { return }

  // A quiet device still counts as in sight, so each has to be heard again, or be hidden.
  _ = wire.open_all(@network.name)
  wire.order(@network.name, :isolate_fresh)

  for at in 0..@visits.size {
    invariant are_named(old @visits, @visits)
    invariant every done in 0..at { @visits[done].outcome is not :ready(_) }
    invariant rules.are_all_answered()
    invariant at > 0 or rules.is_at_computer()

    @hold_if_blocked(at)  // The register's file may have refused a device that was ready.
    if @visits[at].blocker is none { @revisit(at, register_file) }
  }
}

fn Walk.revisit(edit self, at: Int, register_file: Path) {
  proved require 0 <= at < @visits.size
  claim are_named(old @visits, @visits)
  claim rules.are_all_answered() or fails NoAnswer
  claim every other in 0..@visits.size { other == at or @visits[other] == (old @visits)[other] }
  claim if succeeds and @visits[at].place.drawn is not none { @visits[at].outcome is not :ready(_) }

  network = @network.name
  Visit { place, outcome, .. } = @visits[at]
  if outcome is :kept(found) {
    place.open(network)
    close_onward_ports(network, found.serial)
  } else if outcome is :ready(found) and place.drawn is some(drawn) {
    place.open(network)
    named = rules.name_device_in_sight(network, found, drawn, register_file, @known)
    @visits[at].outcome = named
    if named is not :assigned(_) { place.close(network) }
  }
}

// Each device that has been named since has confirmed its address.
spec fn are_named(was: [Visit], now: [Visit]) -> Bool {
  are_updates(was, now) and every at in 0..was.size {
    if now[at].outcome is :assigned(found) and now[at].outcome != was[at].outcome {
      now[at].place.drawn is some(drawn) and rules.has_address(found.serial, drawn.address)
    }
  }
}

spec fn Visit.is_ready_for(self, serial: Name, address: Address) -> Bool {
  @outcome is :ready(found) and found.serial == serial and @place.drawn?.address == address
}

// This visit's device was ready for this address, and is now alone in sight in its place.
spec fn has_its_turn(
  visits: [Visit],
  at: Int,
  network: Str,
  serial: Name,
  address: Address,
) -> Bool {
  0 <= at < visits.size
    and visits[at].is_ready_for(serial, address)
    and visits[at].place.drawn is some(drawn)
    and rules.is_alone_in_sight(network, serial, drawn)
    and if visits[at].place.parent is some(parent) {
      visits[at].place.socket is some(real)
        and rules.was_opened_last(real)
        and 0 <= parent < at
        and visits[parent].place.drawn is some(above)
        and (visits[parent].outcome is :kept(_) or rules.has_address(real.device, above.address))
    } else {
      Wire.send(request: :open_all) returned :reply(:opened(_)) and rules.is_at_computer()
    }
}
