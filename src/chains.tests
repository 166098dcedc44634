fn node(parent: Int?, model: Name?) -> Node { Node { parent, model } }

fn chain_from_first(nodes: [Node]) -> List<Int> { follow(links(nodes), 0) }

test "a chain may be just one device" { expect chain_from_first([node(none, "drive")]) == [0] }

test "a chain ends before another type, or a place where no device can be told apart" {
  end = node(1, each<Name?>("sensor", none))
  expect chain_from_first([node(none, "drive"), node(0, "drive"), end]) == [0, 1]
}

test "a chain ends at a device with a second onward cable, whatever is on it" {
  other = node(1, each<Name?>("drive", "sensor", none))
  expect chain_from_first([node(none, "drive"), node(0, "drive"), node(1, "drive"), other])
    == [0, 1]
}

test "a chain's devices needn't be listed side by side" {
  nodes = [node(none, "io"), node(0, "drive"), node(0, "drive"), node(1, "drive"), node(2, "drive")]
  expect follow(links(nodes), 1) == [1, 3] and follow(links(nodes), 2) == [2, 4]
}
