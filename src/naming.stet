// The second pass, which gives the addresses once all of the wiring has been seen.
part of walk

// Names the devices that `look` found ready. It goes on only past accepted devices, so any other
// fresh one stays behind a closed port. If it fails, what it has done so far is kept.
pub fn Walk.name_ready_devices(edit self, register_file: Path) {
  if @visits.all(visit => visit.outcome is not :ready(_)) { return }

  // A quiet device still counts as in sight, so each has to be heard again, or be hidden.
  _ = wire.open_all(@network.name)
  wire.order(@network.name, :isolate_fresh)

  for at in 0..@visits.size {
    @hold_if_blocked(at)  // The register's file may have refused a device that was ready.
    if @visits[at].blocker is none { @revisit(at, register_file) }
  }
}

fn Walk.revisit(edit self, at: Int, register_file: Path) {
  network = @network.name
  Visit { place, outcome, .. } = @visits[at]
  if outcome is :kept(found) {
    place.open(network)
    close_onward_ports(network, found.serial)
  } else if outcome is :ready(found) and place.drawn is some(drawn) {
    place.open(network)
    named = rules.name_device_in_sight(network, found, drawn, register_file, @known)
    @visits[at].outcome = named
    if named is not :assigned(_) { place.close(network) }
  }
}
