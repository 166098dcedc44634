// Finds the chain that each device of a drawing belongs to.
must only panic explicitly

import ./chains { Node }
import ./drawing
import ./wiring { Name }

// A device, as a member of its drawn chain.
pub data ChainMember {
  ahead: Size,  // How many of the chain's devices are nearer the computer.
  length: Int,  // The chain's length from this device on.
}

// Each fitted device, by its name.
pub fn members(network: drawing.Network) -> Map<Name, ChainMember> {
  fitted = network.devices.filter(device => device.is_fitted)
  var positions = Map<Name, Int>(), by_name = Map<Name, ChainMember>()
  for at, device in fitted { positions[device.name] = at }

  next = chains.links(fitted.map(device => Node {
    parent: if device.on is some(on) { positions.get(on.device) } else { none },
    model: device.model,
  }))

  followers = Set.of(next.values())
  for first in 0..fitted.size {
    if followers.has(first) { continue }
    chain = chains.follow(next, first)
    for ahead, at in chain {
      by_name[fitted[at].name] = ChainMember { ahead, length: chain.size - ahead }
    }
  }

  by_name
}
