// The integrator's drawing: which device is meant to be where, and the address that it should get.
import json { Json }
import ./wiring { Address, Cable, Invalid, Name, PortNumber, Socket }

pub data Drawing { networks: Networks }
pub type Networks = List<Network> where it.size > 0, "can't be empty"
pub data Network { name: Name, devices: Devices }
pub type Devices = List<Device> where it.size > 0, "can't be empty"

pub data Device {
  name: Name,
  model: Name,
  address: Address,
  on: Socket? = none,      // What it's plugged into. The first device is plugged into the computer.
  uplink: PortNumber = 1,  // Its own port for that cable.
}

pub Drawing is Json
pub Device is Json { model as "type" }

pub fn parse(source: [u8]) -> Drawing {
  drawing = json.decode_strict<Drawing>(source) catch e { fail Invalid { message: "{e}" } }
  wiring.check_unique("network name", drawing.networks.map(network => network.name))

  for network in drawing.networks {
    wiring.check_tree(network.name, network.devices.map(Device.cable))
  }

  devices = drawing.networks.flat_map(network => network.devices)
  wiring.check_unique("address", devices.map(device => "{device.address}"))
  drawing
}

fn Device.cable(self) -> Cable { Cable { device: @name, uplink: @uplink, on: @on } }
