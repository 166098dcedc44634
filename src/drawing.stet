// The integrator's drawing: which device is meant to be where, and the address that it should get.
import json { Json }
import ./wiring { Address, Cable, Invalid, Name, PortNumber, Socket }

pub data Drawing { networks: Networks }
pub type Networks = List<Network> where it.size > 0, "can't be empty"
pub data Network { name: Name, devices: Devices }

pub type Devices = List<Device>
  where it.any(device => device.is_fitted),
    "can't be empty, or have only devices that aren't fitted"

pub data Device {
  name: Name,
  model: Name,
  address: Address,
  on: Socket? = none,      // What it's plugged into. The first device is plugged into the computer.
  uplink: PortNumber = 1,  // Its own port for that cable.
  is_fitted: Bool = true,
}

pub Drawing is Json

pub Device is Json {
  model as "type"
  is_fitted as "fitted"
}

// In the result, the fitted devices form a tree by themselves. The others keep their drawn places.
pub fn parse(source: [u8]) -> Drawing {
  drawing = json.decode_strict<Drawing>(source) catch e { fail Invalid { message: "{e}" } }
  wiring.check_unique("network name", drawing.networks.map(network => network.name))

  for network in drawing.networks {
    wiring.check_tree(network.name, network.devices.map(Device.cable))
  }

  devices = drawing.networks.flat_map(network => network.devices)
  wiring.check_unique("address", devices.map(device => "{device.address}"))
  Drawing { networks: drawing.networks.map(with_gaps_closed) }
}

// The network that's `only` to be worked on, or else all of them.
pub fn Drawing.chosen(self, only: Name?) -> List<Network> {
  claim only is not none or result == @networks
  claim every network: Network {
    result.has(network) == (@networks.has(network) and (only is none or only == network.name))
  }

  name = only else return @networks
  @networks.filter(network => network.name == name)
}

// The device that's to be plugged into the computer.
pub fn Network.first_fitted(self) -> Device? {
  claim any at in 0..@devices.size {
    result == @devices[at]
      and @devices[at].is_fitted
      and every earlier in @devices[..at] { not earlier.is_fitted }
  }

  @devices.first_where(device => device.is_fitted)
}

// Moves each fitted device that's drawn on one that isn't fitted up to that one's place.
fn with_gaps_closed(network: Network) -> Network {
  var gaps = Map<Name, Socket?>(), holders = Map<Socket?, Name>(), devices = List<Device>()
  for device in network.devices {
    on = if device.on is some(socket) and gaps.get(socket.device) is some(gap) {
      gap
    } else {
      device.on
    }

    if not device.is_fitted {
      gaps[device.name] = on
      devices.push(device)
      continue
    }

    if holders.get(on) is some(other) {
      problem = "would be in one place, without the devices that aren't fitted"
      fail Invalid { message: "network {network.name}: {other} and {device.name} {problem}" }
    }

    holders[on] = device.name
    devices.push(Device { ..device, on })
  }

  Network { name: network.name, devices }
}

fn Device.cable(self) -> Cable { Cable { device: @name, uplink: @uplink, on: @on } }
