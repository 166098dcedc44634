import ./samples { drawn_cell }

test "each device has the number ahead of it in its chain, and the length from there" {
  found = members(drawn_cell("line", 1))
  expect found["belt"] == ChainMember { ahead: 0, length: 2 }
  expect found["lift"] == ChainMember { ahead: 1, length: 1 }
  expect found[each("cabinet", "fan")] == ChainMember { ahead: 0, length: 1 }
}

test "a device that isn't fitted is in no chain" {
  var cell = drawn_cell("line", 1)
  cell.devices[2].is_fitted = false
  expect not members(cell).has("lift") and members(cell)["belt"].length == 1
}
