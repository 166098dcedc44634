// The comparison of the real wiring with the drawing, as the integrator reads it.
import unicode
import ./commission { NetworkResult, Stop }
import ./run_options { RunOptions }
import ./walk { Finding }
import ./wiring { Name, Socket }

pub table Verdict | exit_code: u8 {
  as_drawn        | 0
  differs         | 1
  unfinished      | 3
}

// `only` is the network that was named, if one was.
fn Verdict.summary(self, only: Name?) -> Text {
  subject = if only is some(name) { "Network {name}" } else { "The wiring" }
  match self {
    :as_drawn => "{subject} matches the drawing."
    :differs => "{subject} differs from the drawing."
    :unfinished => "The work isn't finished, and some ports may be closed. Run the command again."
  }
}

pub fn verdict(results: [NetworkResult]) -> Verdict {
  claim (result is :unfinished) == any network in results { network.stop is not none }

  // It only says that all is well if every finding is a drawn device, configured or ready and
  // cabled as drawn, or marked as not fitted.
  claim (result is :as_drawn) == every network in results {
    network.stop is none and network.unplaced.is_empty() and walk.are_as_drawn(network.findings)
  }

  if results.any(network => network.stop is not none) { return :unfinished }
  if results.all(is_all_as_drawn) { :as_drawn } else { :differs }
}

fn is_all_as_drawn(network: NetworkResult) -> Bool {
  network.unplaced.is_empty() and network.findings.all(is_as_drawn)
}

fn is_as_drawn(finding: Finding) -> Bool {
  drawn = finding.drawn else return false
  if finding.outcome is :not_fitted { return not drawn.is_fitted }
  finding.outcome.is_accepted() and finding.uplink == drawn.uplink
}

pub fn text(results: [NetworkResult], options: RunOptions) -> Text {
  // Its last line is the verdict.
  claim result.ends_with("{verdict(results).summary(options.only)}\n")

  // It has a line for each port that was opened.
  claim every network in results {
    every socket in network.opened { result.contains(opened_line(socket)) }
  }

  var output = ""
  for at, network in results {
    invariant every done in results[..at] {
      every socket in done.opened { output.contains(opened_line(socket)) }
    }

    output.add("{network_text(network)}\n")
  }

  findings = results.flat_map(network => network.findings)
  drawn = findings.count(finding => finding.drawn is not none)
  assigned = findings.count(finding => finding.outcome is :assigned(_) | :ready(_))
  kept = findings.count(finding => finding.outcome is :kept(_))
  label = if options.is_look { "ready" } else { "assigned now" }
  noun = if drawn == 1 { "device" } else { "devices" }
  output.add("{drawn} {noun} drawn: {assigned} {label}, ")
  output.add("{kept} already configured, {drawn - assigned - kept} not.\n")
  output.add("{verdict(results).summary(options.only)}\n")
  output
}

fn network_text(network: NetworkResult) -> Text {
  claim every socket in network.opened { result.contains(opened_line(socket)) }

  var rows: List<List<Text>> = [["", "PLACE", "NAME", "TYPE", "ADDRESS", "SERIAL", "RESULT"]]
  for finding in network.findings { rows.push(row(finding)) }

  for station in network.unplaced {
    found = "place unknown: found {station.identity.model} at {station.address}"
    rows.push(["!", "?", "-", "-", "-", station.identity.serial, found])
  }

  stopped = if network.stop is some(stop) { " (stopped: {stop_text(stop)})" } else { "" }
  var output = "Network {network.name}{stopped}\n{unicode.format_table(rows, [])}"
  for at, socket in network.opened {
    invariant every done in network.opened[..at] { output.contains(opened_line(done)) }

    output.add(opened_line(socket))
  }

  output
}

fn opened_line(socket: Socket) -> Text {
  "Opened {socket.device}:{socket.port}, which was closed.\n"
}

// The name, the type and the address are the drawing's.
fn row(finding: Finding) -> List<Text> {
  [
    if is_as_drawn(finding) { "" } else { "!" },
    if finding.on is some(socket) { "{socket.device}:{socket.port}" } else { "computer" },
    finding.drawn?.name else "-",
    finding.drawn?.model else "-",
    if finding.drawn is some(drawn) { "{drawn.address}" } else { "-" },
    finding.outcome.device()?.serial else "-",
    "{outcome_text(finding)}{uplink_text(finding)}",
  ]
}

fn outcome_text(finding: Finding) -> Text {
  match finding.outcome {
    :assigned(_) => "assigned"
    :ready(_) => "ready"
    :kept(_) => "already configured"
    :missing => "missing"
    :silent => "there's a cable, but nothing answers"
    :crowded => "several devices share this port"
    :extra(found) => "not in the drawing: found {found.model}"
    :wrong_type(found) => "wrong type: found {found.model}"
    :wrong_uplink(_, real, drawn) => "wrong uplink: port {real}, not {drawn}"
    :wrong_address(found) => "wrong address: it already has {found.address}"
    :taken(_, by) => "the address belongs to {by}"
    :wrong_chain(_, real, drawn) => "held back: chain of {real}, not {drawn}"
    :held_back(_, by) => "held back by {by}"
    :not_fitted => "not fitted"
    :not_reached => "not reached"
  }
}

fn uplink_text(finding: Finding) -> Text {
  if finding.uplink is some(real) and finding.drawn is some(drawn) and real != drawn.uplink {
    ", but its uplink is port {real}, not {drawn.uplink}"
  } else {
    ""
  }
}

fn stop_text(stop: Stop) -> Text {
  match stop {
    :no_answer => "a request got no answer"
    :interrupted => "interrupted"
    :own_connection => "going on would have closed the command's own connection"
    :wiring_changed => "the wiring changed during the run"
    :register_failed(reason) => "the register couldn't be updated: {reason}"
  }
}
