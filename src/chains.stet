// Finds the chains in a tree of cables, whether it's the drawn one or the real one.
must only panic explicitly

import ./wiring { Name }

// What's at the far end of one cable. It has no type if no device can be told apart there.
pub data Node { parent: Int?, model: Name? }

// The device at `at` has the type of the one at `before`, and is on its only onward cable.
spec fn follows(nodes: [Node], at: Int, before: Int) -> Bool {
  0 <= at < nodes.size
    and 0 <= before < nodes.size
    and nodes[at].model is not none
    and nodes[at].model == nodes[before].model
    and every other in 0..nodes.size { (nodes[other].parent == before) == (other == at) }
}

// These positions are a chain from `first` to its end.
pub spec fn is_chain(nodes: [Node], first: Int, chain: [Int]) -> Bool {
  opaque
  chain.size > 0
    and chain[0] == first
    and (every step in 1..chain.size { follows(nodes, chain[step], chain[step - 1]) })
    and every at in 0..nodes.size { not follows(nodes, at, chain[chain.size - 1]) }
}

pub spec fn are_links(nodes: [Node], next: Map<Int, Int>) -> Bool {
  opaque
  (every before, at in next { follows(nodes, at, before) }) and every at in 0..nodes.size {
    if nodes[at].parent is some(before) and follows(nodes, at, before) { next.has(before) }
  }
}

// For the position of each device, that of the one that follows it in its chain, if one does.
pub fn links(nodes: [Node]) -> Map<Int, Int> {
  claim are_links(nodes, result)

  var next = Map<Int, Int>(), forks = Set<Int>()
  for at, node in nodes {
    invariant every before, last in next { 0 <= last < at and nodes[last].parent == before }
    invariant every done in 0..at {
      if nodes[done].parent is some(before) {
        next.has(before) and (forks.has(before) or next.get(before) == done)
      }
    }

    invariant every before in forks {
      any done in 0..at {
        nodes[done].parent == before and next.has(before) and next.get(before) != done
      }
    }

    before = node.parent else continue
    if next.has(before) { forks.add(before) }
    next[before] = at
  }

  next.retain((before, at) => {
    model = nodes.get(at)?.model
    not forks.has(before) and model is not none and model == nodes.get(before)?.model
  })

  next
}

// The positions in a chain, from `first` to its end.
pub fn follow(next: Map<Int, Int>, first: Int) -> List<Int> {
  claim every nodes: List<Node> {
    if are_links(nodes, next) {
      is_chain(nodes, first, result) and every at in result { at == first or 0 <= at < nodes.size }
    }
  }

  var chain: List<Int> = [first], last = first
  while next.get(last) is some(at) {
    invariant chain.size > 0 and chain[0] == first and chain[chain.size - 1] == last
    invariant every step in 1..chain.size { next.get(chain[step - 1]) == chain[step] }

    chain.push(at)
    last = at
  }

  chain
}
