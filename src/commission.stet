// Configures all of a drawing's networks at the same time, each in a task of its own.
import io
import json
import tasks
import ./drawing { Drawing }
import ./register { Entry, Register }
import ./rules { OwnConnection }
import ./walk { Finding, Walk }
import ./wire { NoAnswer, Station, Wire }
import ./wiring { Name }

// Why the work on a network ended early.
pub type Stop = no_answer | interrupted | own_connection | register_failed(Text)

pub data NetworkResult {
  name: Name,
  findings: List<Finding>,
  unplaced: List<Station>,  // Configured devices that are somewhere where the walk didn't get to.
  stop: Stop?,
}

// A network's devices that had an address when the run began. It's none if it didn't answer.
type Survey { stations: List<Station>? }

pub fn run(drawn: Drawing, register_file: Path) -> List<NetworkResult> {
  claim never uses Wire except [survey, configure]

  // An address could be in use on any network, so all are surveyed before any address is given.
  surveys = tasks.map(drawn.networks, network => survey(network.name))
  known = register.note_in_file(register_file, surveys.flat_map(Survey.entries)) catch e {
    return drawn.networks.map(network => not_started(network, blame(:register_failed("{e}"))))
  }

  tasks.map_index(drawn.networks.size, at => {
    stations = surveys[at].stations else return not_started(drawn.networks[at], blame(:no_answer))
    configure(drawn.networks[at], stations, register_file, known)
  })
}

fn survey(network: Str) -> Survey {
  claim before Wire.send(_, request) { request is :open_all | :roll_call }

  stations = {
    wire.order(network, :open_all)  // A run that was cut off may have left devices hidden.
    wire.roll_call(network)
  } catch NoAnswer(_) {
    return Survey { stations: none }
  }

  Survey { stations }
}

fn Survey.entries(self) -> List<Entry> {
  stations = @stations else return []
  stations.map(station => Entry { address: station.address, serial: station.identity.serial })
}

// This never fails, as a failure would cancel the other networks' tasks.
fn configure(
  network: drawing.Network,
  stations: [Station],
  register_file: Path,
  known: Register,
) -> NetworkResult {
  // The rules hold for every request of the walk, so it can't go around the rules module.
  claim before Wire.send(to, request) {
    to == network.name and match request {
      :close(socket) => rules.is_safe_to_close(to, socket)
      :assign(serial, address) => {
        register.reserve_in_file(file: register_file, address: address, serial: serial) returned _
          and any device in network.devices {
            device.address == address and rules.is_alone_in_sight(to, serial, device.model)
          }
      }
      else => true
    }
  }

  // However the walk ends, the last request opens every port, or else the result says it stopped.
  claim if result.stop is none {
    last Wire.send(_, request) returned :reply(:done) and request == :open_all
  }

  var progress = Walk(network, register_file, known), stop: Stop? = none
  progress.run() catch e {
    stop = blame(match e {
      NoAnswer(_) => :no_answer
      OwnConnection(_) => :own_connection
      io.Error(error) => :register_failed("{error}")
      json.Error(error) => :register_failed("{error}")
    })
  }

  as_cleanup(() => wire.order(network.name, :open_all)) catch NoAnswer(_) {
    stop = stop else :no_answer
  }

  findings = progress.comparison()
  placed = Set.of(findings.filter_map(finding => finding.outcome.device()?.serial))
  unplaced = stations.filter(station => not placed.has(station.identity.serial))
  NetworkResult { name: network.name, findings, unplaced, stop }
}

fn not_started(network: drawing.Network, stop: Stop) -> NetworkResult {
  findings = network.devices.map(Finding.not_reached)
  NetworkResult { name: network.name, findings, unplaced: [], stop }
}

// After a cancel every wait fails, and that's not the network's or the disk's fault.
fn blame(apparent: Stop) -> Stop {
  if tasks.is_canceled() { :interrupted } else { apparent }
}
