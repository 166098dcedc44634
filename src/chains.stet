// Finds the chains in a tree of cables, whether it's the drawn one or the real one.
must only panic explicitly

import ./wiring { Name }

// What's at the far end of one cable. It has no type if no device can be told apart there.
pub data Node { parent: Int?, model: Name? }

// For the position of each device, that of the one that follows it in its chain, if one does. That
// has the same type, and is on its only onward cable.
pub fn links(nodes: [Node]) -> Map<Int, Int> {
  var cable_counts = Map<Int, Int>(), next = Map<Int, Int>()
  for node in nodes {
    if node.parent is some(parent) { cable_counts.increment(parent) }
  }

  for at, node in nodes {
    parent = node.parent else continue
    is_same_type = node.model is not none and node.model == nodes.get(parent)?.model
    if is_same_type and cable_counts.get(parent) == 1 { next[parent] = at }
  }

  next
}

// The positions in a chain, from `first` to its end.
pub fn follow(next: Map<Int, Int>, first: Int) -> List<Int> {
  var chain: List<Int> = [first], last = first
  while next.get(last) is some(at) {
    chain.push(at)
    last = at
  }

  chain
}
