// The file that stands in for the real plant: its devices, their cables and their settings.
import json { Json }
import ./wiring { Address, Cable, Invalid, Name, PortNumber, Socket }

pub type Milliseconds = Int where it >= 0

pub data Plant { networks: List<Network> }

pub data Network {
  name: Name,
  delay_ms: Milliseconds = 0,  // How long each request takes.
  devices: List<Device>,
}

pub data Device {
  serial: Name,
  model: Name,
  ports: PortNumber = 2,
  on: Socket? = none,  // What it's plugged into. The first device is plugged into the computer.
  uplink: PortNumber = 1,  // Its own port for that cable.
  address: Address? = none,  // A factory-fresh device has none of its own.
  closed: List<PortNumber> = [],
  is_unmanaged: Bool = false,  // It passes traffic on, and never answers or obeys a request.
}

pub Plant is Json { is_saved = true }

pub Device is Json {
  model as "type"
  is_unmanaged as "unmanaged"
}

pub fn parse(source: [u8]) -> Plant {
  plant = json.decode_strict<Plant>(source) catch e { fail Invalid { message: "{e}" } }
  wiring.check_unique("network name", plant.networks.map(network => network.name))

  for network in plant.networks {
    wiring.check_tree(network.name, network.devices.map(Device.cable))
    network.check_settings()
  }

  devices = plant.networks.flat_map(network => network.devices)
  wiring.check_unique("serial number", devices.map(device => device.serial))
  plant
}

pub fn Plant.file_text(self) -> Text { "{json.pretty(json.encode(self))}\n" }

// How many devices have an address.
pub fn Plant.configured_count(self) -> Int {
  @networks.sum(network => network.devices.count(device => device.address is not none))
}

fn Device.cable(self) -> Cable { Cable { device: @serial, uplink: @uplink, on: @on } }

fn Network.check_settings(self) {
  port_counts = Map.of(@devices, device => (device.serial, device.ports))
  for device in @devices {
    own_ports = device.closed + [device.uplink]
    var named = own_ports.map(port => Socket { device: device.serial, port })
    if device.on is some(socket) { named.push(socket) }
    if named.first_where(socket => socket.port > port_counts[socket.device]) is some(absent) {
      fail Invalid { message: "network {@name}: {absent.device} has no port {absent.port}" }
    }

    if device.is_unmanaged and (device.address is not none or not device.closed.is_empty()) {
      problem = "is unmanaged, so it can't have an address or closed ports"
      fail Invalid { message: "network {@name}: {device.serial} {problem}" }
    }
  }
}
