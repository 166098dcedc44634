// Configures all of a drawing's networks at the same time, each in a task of its own.
import io
import json
import tasks
import ./drawing { Drawing }
import ./register { Entry, Register }
import ./rules { OwnConnection }
import ./walk { Finding, Walk }
import ./wire { NoAnswer, Station }
import ./wiring { Name }

// Why the work on a network ended early.
pub type Stop = no_answer | interrupted | own_connection | register_failed(Text)

pub data NetworkResult {
  name: Name,
  findings: List<Finding>,
  unplaced: List<Station>,  // Configured devices that are somewhere where the walk didn't get to.
  stop: Stop?,
}

// A network's devices that had an address when the run began. It's none if it didn't answer.
type Survey { stations: List<Station>? }

pub fn run(drawn: Drawing, register_file: Path) -> List<NetworkResult> {
  // An address could be in use on any network, so all are surveyed before any address is given.
  surveys = tasks.map(drawn.networks, network => survey(network.name))
  known = register.note_in_file(register_file, surveys.flat_map(Survey.entries)) catch e {
    return drawn.networks.map(network => not_started(network, blame(:register_failed("{e}"))))
  }

  tasks.map_index(drawn.networks.size, at => {
    stations = surveys[at].stations else return not_started(drawn.networks[at], blame(:no_answer))
    configure(drawn.networks[at], stations, register_file, known)
  })
}

fn survey(network: Str) -> Survey {
  stations = {
    wire.order(network, :open_all)  // A run that was cut off may have left devices hidden.
    wire.roll_call(network)
  } catch NoAnswer(_) {
    return Survey { stations: none }
  }

  Survey { stations }
}

fn Survey.entries(self) -> List<Entry> {
  stations = @stations else return []
  stations.map(station => Entry { address: station.address, serial: station.identity.serial })
}

// This never fails, as a failure would cancel the other networks' tasks.
fn configure(
  network: drawing.Network,
  stations: [Station],
  register_file: Path,
  known: Register,
) -> NetworkResult {
  var progress = Walk(network, register_file, known), stop: Stop? = none
  progress.run() catch e {
    stop = blame(match e {
      NoAnswer(_) => :no_answer
      OwnConnection(_) => :own_connection
      io.Error(error) => :register_failed("{error}")
      json.Error(error) => :register_failed("{error}")
    })
  }

  as_cleanup(() => wire.order(network.name, :open_all)) catch NoAnswer(_) {
    stop = stop else :no_answer
  }

  findings = progress.comparison()
  placed = Set.of(findings.filter_map(finding => finding.outcome.device()?.serial))
  unplaced = stations.filter(station => not placed.has(station.identity.serial))
  NetworkResult { name: network.name, findings, unplaced, stop }
}

fn not_started(network: drawing.Network, stop: Stop) -> NetworkResult {
  findings = network.devices.map(Finding.not_reached)
  NetworkResult { name: network.name, findings, unplaced: [], stop }
}

// After a cancel every wait fails, and that's not the network's or the disk's fault.
fn blame(apparent: Stop) -> Stop {
  if tasks.is_canceled() { :interrupted } else { apparent }
}
