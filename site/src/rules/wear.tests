test "a cell is sound at 19,999 and rutted at 20,000, and the gate never wears" {
  cell = Cell { x: 3, y: 4 }
  var wear = Wear()
  wear.add(cell, 19_999)
  expect not wear.is_rutted(cell)

  wear.add(cell, 1)
  wear.add(gate, 20_000)
  expect wear.is_rutted(cell) and wear.at(cell) == 20_000 and wear.at(gate) == 0
}
