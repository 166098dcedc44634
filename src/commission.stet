// Configures a drawing's networks at the same time, each in a task of its own.

// A panic on one network would end the work on all of them, and leave their ports closed.
must only panic explicitly

import io
import json
import tasks
import ./drawing { Drawing }
import ./messages
import ./register { Entry, Register }
import ./rules { OwnConnection, WiringChanged }
import ./run_options { RunOptions }
import ./walk { Finding, Walk }
import ./wire { Interrupted, NoAnswer, Station, Wire }
import ./wiring { Name, Socket }

// Why the work on a network ended early.
pub type Stop = no_answer | interrupted | own_connection | wiring_changed | register_failed(Text)

pub data NetworkResult {
  name: Name,
  findings: List<Finding>,
  unplaced: List<Station>,  // Configured devices that are somewhere where the walk didn't get to.
  opened: List<Socket>,     // Configured devices' ports that were closed until the survey.
  stop: Stop?,
}

// Ports stay opened even if the roll call that follows them gets no answer.
data Survey { opened: List<Socket>, roll_call: RollCall }

// A network's devices that had an address when the run began, or why they aren't known.
type RollCall = found(List<Station>) | stopped(Stop)

fn RollCall.entries(self) -> List<Entry> {
  claim if self is :found(stations) {
    every station in stations {
      result.has(Entry { address: station.address, serial: station.identity.serial })
    }
  }

  :found(stations) = self else return []
  stations.map(station => Entry { address: station.address, serial: station.identity.serial })
}

spec fn RollCall.is_recorded_in(self, known: Register) -> Bool {
  if self is :found(stations) {
    every station in stations {
      known.entries.has(Entry { address: station.address, serial: station.identity.serial })
    }
  }
}

// If `only` names a network, each other one has answered its roll call, or the log says it didn't.
spec fn are_others_heard_or_warned_of(drawn: Drawing, only: Name?) -> Bool {
  every network in drawn.networks {
    only is none
      or only == network.name
      or listen(network: network.name) returned :found(_)
      or warn_unheard(network: network.name) returned _
  }
}

// A look does all that a run does, apart from giving addresses and saving the register. If one
// network is named, the others are just listened to, and have no result.
pub fn run(drawn: Drawing, options: RunOptions) -> List<NetworkResult> {
  spec chosen = drawn.chosen(options.only)
  claim succeeds  // A failure in one network's task would cancel the others.
  claim never uses Wire except [survey, listen, configure]
  claim never uses files except [
    register.note_in_file,
    register.note_in_memory,
    register.reserve_in_file,
  ]
  claim never uses register.reserve_in_file except [configure]

  // A look gives no address, and writes to no file.
  claim before Wire.send(_, request) { not (options.is_look and request is :assign(_, _)) }
  claim if options.is_look { io.update never called }

  // Any other network than the named one gets nothing but a roll call.
  claim before Wire.send(to, request) {
    options.only is none or options.only == to or request is :roll_call
  }

  claim are_others_heard_or_warned_of(drawn, options.only)

  // No network is configured until each has been surveyed or listened to, and all that was found
  // has been saved.
  claim before configure(_, _, known, passed_on) {
    passed_on == options
      and (options.is_look or any register.note_in_file(noted_in, _) returned saved {
        noted_in == options.register_file and saved == known
      })
      and (every network in chosen { survey(network: network.name) returned _ })
      and (every network in drawn.networks {
        options.only is none
          or options.only == network.name
          or listen(network: network.name) returned _
      })
      and every listen(_) returned roll_call { roll_call.is_recorded_in(known) }
  }

  // Each is compared with all that its own survey found.
  claim before configure(network, passed_on, _, _) {
    any survey(name) returned surveyed { name == network.name and surveyed == passed_on }
  }

  // Each chosen network has its result, with a finding for each drawn device.
  claim result.size == chosen.size and every at in 0..result.size {
    result[at].name == chosen[at].name and walk.covers_drawing(result[at].findings, chosen[at])
  }

  // A network that didn't stop has the result that `configure` gave for it.
  claim every at in 0..result.size {
    result[at].stop is not none or any configure(network, _, _, _) returned ended {
      network == chosen[at] and ended == result[at]
    }
  }

  // Only a look leaves a device ready.
  claim options.is_look or every ended in result {
    every finding in ended.findings { finding.outcome is not :ready(_) }
  }

  // Stopped or not, each has the ports that its survey opened.
  claim every at in 0..result.size {
    any survey(name) returned surveyed {
      name == chosen[at].name and surveyed.opened == result[at].opened
    }
  }

  claim survey.calls.size <= chosen.size  // A second one would find those ports open.

  // An address could be in use on any network, so all are asked before any address is given.
  elsewhere = listen_to_others_and_warn(drawn, options.only)
  prove every listen(_) returned roll_call { elsewhere.has(roll_call) }
  networks = drawn.chosen(options.only)
  surveys = tasks.map(networks, network => survey(network.name))
  prove every at in 0..surveys.size {
    any survey(name) returned surveyed { name == networks[at].name and surveyed == surveys[at] }
  }

  prove every listen(_) returned roll_call {
    elsewhere.has(roll_call) or any surveyed in surveys { surveyed.roll_call == roll_call }
  }

  roll_calls = surveys.map(surveyed => surveyed.roll_call) + elsewhere
  prove every listen(_) returned roll_call { roll_calls.has(roll_call) }
  found = roll_calls.flat_map(RollCall.entries)
  known = note_in_register(found, options) catch e {
    return List.filled_by(surveys.size, at => {
      not_started(networks[at], surveys[at].opened, register_failure("{e}"))
    })
  }

  prove every roll_call in roll_calls { roll_call.is_recorded_in(known) }
  tasks.map_index(networks.size, at => configure(networks[at], surveys[at], known, options))
}

// Fails if the register is damaged. Unless this is a look, it also saves the register, which
// creates a missing one, and fails if the folder can't be written to.
pub fn prepare_register(options: RunOptions) { _ = note_in_register([], options) }

// Adds the addresses that were `found` in use, and returns the whole register. A look doesn't save
// it.
fn note_in_register(found: [Entry], options: RunOptions) -> Register {
  claim if succeeds {
    every entry in found { result.entries.has(entry) }
  }

  if options.is_look {
    register.note_in_memory(options.register_file, found)
  } else {
    register.note_in_file(options.register_file, found)
  }
}

fn survey(network: Str) -> Survey {
  claim before Wire.send(_, request) { request is :open_all | :roll_call }

  // It gives the network's own answer, from after every port was opened.
  claim before Wire.send(_, request) {
    if request is :roll_call {
      Wire.send(network: network, request: :open_all) returned :reply(:opened(_))
    }
  }

  claim if result.roll_call is :found(found) {
    Wire.send(network: network, request: :roll_call) returned :reply(:stations(found))
  }

  // An answer is never dropped, or its addresses would be missing from the register.
  claim every Wire.send(_, request) returned answer {
    if request is :roll_call and answer is :reply(:stations(found)) {
      result.roll_call == :found(found)
    }
  }

  // The answer comes through `listen`, as `run` claims to record what that hears.
  claim every listen(_) returned roll_call { result.roll_call == roll_call }
  claim result.roll_call is :stopped(_)
    or any listen(name) returned roll_call { name == network and roll_call == result.roll_call }

  // It has just the ports that the devices said they opened, whatever happens after that.
  claim every socket: Socket {
    result.opened.has(socket)
      == any Wire.send(_, request) returned :reply(:opened(sockets)) {
        request is :open_all and sockets.has(socket)
      }
  }

  // A run that was cut off may have left devices hidden.
  var opened = wire.open_all(network) catch e {
    stop: Stop = if e is NoAnswer(_) { :no_answer } else { :interrupted }
    return Survey { opened: [], roll_call: :stopped(stop) }
  }

  opened.sort_by(socket => (socket.device[..], socket.port))
  opened.dedup()
  Survey { opened, roll_call: listen(network) }
}

// Calls the roll on the networks other than the named one, if one is named, and warns of each that
// doesn't answer.
fn listen_to_others_and_warn(drawn: Drawing, only: Name?) -> List<RollCall> {
  claim every listen(_) returned roll_call { result.has(roll_call) }
  claim every network in drawn.networks {
    only is none or only == network.name or listen(network: network.name) returned _
  }

  claim are_others_heard_or_warned_of(drawn, only)

  others = drawn.networks.filter(network => only is some(name) and network.name != name)
  roll_calls = tasks.map(others, network => listen(network.name))
  prove every at in 0..others.size {
    any listen(name) returned roll_call { name == others[at].name and roll_call == roll_calls[at] }
  }

  for at, network in others {
    invariant every done in 0..at {
      listen(network: others[done].name) returned :found(_)
        or warn_unheard(network: others[done].name) returned _
    }

    if roll_calls[at] is :stopped(_) { warn_unheard(network.name) }
  }

  roll_calls
}

// Calls the roll on a network, with its ports left as they are. It never fails, so a network that
// doesn't answer doesn't stop the others.
fn listen(network: Str) -> RollCall {
  claim before Wire.send(to, request) { to == network and request is :roll_call }

  // It always asks, and an answer is never dropped.
  claim wire.roll_call(network: network) called
  claim every Wire.send(_, _) returned answer {
    if answer is :reply(:stations(found)) { result == :found(found) }
  }

  // Silence is never taken for an answer.
  claim result is :stopped(_) or Wire.send(network: network) returned :reply(:stations(_))

  stations = wire.roll_call(network) catch e {
    return :stopped(if e is NoAnswer(_) { :no_answer } else { :interrupted })
  }

  :found(stations)
}

fn warn_unheard(network: Str) {
  claim Log.line called

  warning = "Network {network} didn't answer, so the addresses in use there aren't known."
  Log.line(messages.line(warning))
}

// This never fails, as a failure would cancel the other networks' tasks.
fn configure(
  network: drawing.Network,
  surveyed: Survey,
  known: Register,
  options: RunOptions,
) -> NetworkResult {
  // The rules hold for every request of the walk, so it can't go around the rules module.
  claim before Wire.send(to, request) {
    to == network.name and match request {
      :close(socket) => rules.is_safe_to_close(to, socket)
      :assign(serial, address) => {
        register.reserve_in_file(
          file: options.register_file,
          address: address,
          serial: serial,
        ) returned _ and known.rival(address, serial) is none
      }
      else => true
    }
  }

  // The survey left every port open, and none is closed until an unconfigured device has been seen.
  claim before Wire.send(_, request) {
    if request is :close(_) | :isolate_fresh { rules.has_seen_fresh_device() }
  }

  // An address goes to the one unconfigured device in sight. It's the address that's drawn for the
  // place that was just opened, so two devices of one type can't trade addresses.
  claim before Wire.send(to, request) {
    if request is :assign(serial, address) {
      any device in network.devices {
        device.is_fitted
          and device.address == address
          and rules.is_alone_in_sight(to, serial, device)
          and rules.is_exposed(network, device)
      }
    }
  }

  // A quiet device would still be in sight, though the probe doesn't hear it.
  claim before Wire.send(_, request) {
    if request is :assign(_, _) { not options.is_look and rules.is_none_quiet() }
  }

  // Nothing enters the register for a device that's refused for its type or its uplink.
  claim before register.reserve_in_file(_, address, serial) {
    any device in network.devices {
      device.address == address and rules.is_alone_in_sight(network.name, serial, device)
    }
  }

  // Nothing follows a request that may still be on its way, even one of the survey's.
  claim before Wire.send(_, _) { surveyed.roll_call is :found(_) and rules.are_all_answered() }

  // However the walk ends, the last request opens every port, or else the result says it stopped.
  claim if result.stop is none {
    last Wire.send(_, request) returned :reply(:opened(_)) and request == :open_all
  }

  claim result.opened == surveyed.opened
  claim result.name == network.name and walk.covers_drawing(result.findings, network)

  // What's reported as configured is what the devices said. Unless the network stopped, each of
  // their cables has a finding too, whether or not it's drawn.
  claim every finding in result.findings { walk.is_confirmed(finding) }
  claim if result.stop is none {
    every finding in result.findings {
      walk.is_kept_in_place(finding, result.findings, network)
        and walk.lists_its_cables(finding, result.findings)
    }
  }

  claim options.is_look or every finding in result.findings { finding.outcome is not :ready(_) }

  // What the integrator takes "the wiring matches" to mean.
  claim if result.stop is none and walk.are_as_drawn(result.findings) {
    every device in network.devices {
      not device.is_fitted or any finding in result.findings {
        finding.drawn == device and walk.is_cabled_as_drawn(finding, network)
      }
    }
  }

  // A configured device that the survey found is in a finding, or else is listed as having no
  // place.
  claim if surveyed.roll_call is :found(stations) {
    every station in stations {
      result.unplaced.has(station) or any finding in result.findings {
        finding.outcome.device()?.serial == station.identity.serial
      }
    }
  }

  Survey { opened, roll_call } = surveyed
  stations = match roll_call {
    :found(found) => found
    :stopped(stop) => return not_started(network, opened, stop)
  }

  var progress = Walk(network, known), stop: Stop? = none
  progress.run(options) catch e {
    stop = match e {
      NoAnswer(_) => :no_answer
      Interrupted(_) => :interrupted
      OwnConnection(_) => :own_connection
      WiringChanged(_) => :wiring_changed
      io.Error(error) => register_failure("{error}")
      json.Error(error) => register_failure("{error}")
    }
  }

  // An unanswered assignment may still arrive, and opening the ports would show it other devices.
  if stop != :no_answer {
    _ = tasks.uncanceled(5s, () => wire.open_all(network.name)) catch _ { stop = :no_answer }
  }

  findings = progress.comparison(has_stopped: stop is not none)
  placed = Set.of(findings.filter_map(finding => finding.outcome.device()?.serial))
  unplaced = stations.filter(station => not placed.has(station.identity.serial))
  NetworkResult { name: network.name, findings, unplaced, opened, stop }
}

fn not_started(network: drawing.Network, opened: [Socket], stop: Stop) -> NetworkResult {
  findings = network.devices.map(Finding.unvisited)
  NetworkResult { name: network.name, findings, unplaced: [], opened, stop }
}

// After a cancel every save fails, and that's not the disk's fault.
fn register_failure(reason: Str) -> Stop {
  if tasks.is_canceled() { :interrupted } else { :register_failed(reason) }
}
