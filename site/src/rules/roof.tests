fn at(x: Int, y: Int) -> Cell { grid.cell_at(x, y) else panic("that's off the grid") }

// Tries to open every cell of a square, row by row, and returns those that were refused.
fn clear_square(edit roof: Roof, center: Cell, reach: u8, span: Span) -> List<Cell> {
  var refused = List<Cell>()
  for cell in around(center, reach) {
    if not roof.is_open(cell) and not roof.open(cell, span) { refused.push(cell) }
  }

  refused
}

test "a narrow tunnel can be any length, even under the weakest roof" {
  var roof = Roof()
  for x in 0..60 { expect roof.open(at(x, 20), 4) }
  expect roof.bays[at(30, 20)] == Bay { span: 4, support: at(30, 18) }
}

test "a room that stands under strong rock needs a pillar under weak rock" {
  // The middle of a room nine cells wide is six cells from the middle of a support.
  var strong = Roof(), weak = Roof()
  expect clear_square(edit strong, at(50, 50), 4, span: 6).is_empty()
  expect not clear_square(edit weak, at(50, 50), 4, span: 5).is_empty()
}

test "a sliver of rock is no support" {
  var roof = Roof()
  for x in 10..30 {
    expect roof.open(at(x, 20), 4) and roof.open(at(x, 23), 4) and roof.open(at(x, 24), 4)
  }

  // Rows 21 and 22 are nearer, but are only two cells thick.
  expect roof.bays[at(20, 23)]?.support == at(20, 26)
}
