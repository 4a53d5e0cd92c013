import ../helpers/cells { at }

// Tries to open every cell of a square, row by row, and returns those that were refused.
fn clear_square(edit roof: Roof, center: Cell, reach: u8, span: Span) -> List<Cell> {
  var refused = List<Cell>()
  for cell in around(center, reach) {
    if not roof.is_open(cell) and not roof.open(cell, span) { refused.push(cell) }
  }

  refused
}

test "a narrow tunnel can be any length, even under the weakest roof" {
  var roof = Roof()
  for x in 0..60 { expect roof.open(at(x, 20), 4) }
  expect roof.bays[at(30, 20)] == Bay { span: 4, support: at(30, 18) }
}

test "a room that stands under strong rock needs a pillar under weak rock" {
  // The middle of a room nine cells wide is six cells from the middle of a support.
  var strong = Roof(), weak = Roof()
  expect clear_square(edit strong, at(50, 50), 4, span: 6).is_empty()
  expect not clear_square(edit weak, at(50, 50), 4, span: 5).is_empty()
}

test "a sliver of rock is no support" {
  var roof = Roof()
  for x in 10..30 {
    expect roof.open(at(x, 20), 4) and roof.open(at(x, 23), 4) and roof.open(at(x, 24), 4)
  }

  // Rows 21 and 22 are nearer, but are only two cells thick.
  expect roof.bays[at(20, 23)]?.support == at(20, 26)
}

test "two rows of rock are a support along the edge, and one row isn't" {
  var two_left = Roof(), one_left = Roof()
  for x in 10..30 {
    expect two_left.open(at(x, 2), 4) and two_left.open(at(x, 3), 4)
    expect one_left.open(at(x, 1), 4) and one_left.open(at(x, 2), 4)
  }

  expect two_left.bays[at(20, 2)]?.support == at(20, 0)
  expect one_left.bays[at(20, 1)]?.support == at(20, 4)
}

test "two cells by two are a support in a corner" {
  corner = at(each(0, 479), each(0, 299))
  var roof = Roof()
  tunnel = around(corner, 3).filter(cell => not touches(corner, cell))
  for cell in tunnel { expect roof.open(cell, 4) }
  expect tunnel.count(cell => roof.bays[cell]?.support == corner) == 5
}

test "a roof moves to the next nearest support when its own is cut into" {
  var roof = Roof()
  for x in 10..30 { expect roof.open(at(x, 20), 10) and roof.open(at(x, 21), 10) }
  expect roof.bays[at(20, 20)]?.support == at(20, 18)

  // A notch in the wall spoils the three supports behind it.
  expect roof.open(at(21, 19), 10)
  expect roof.bays[at(20, 20)]?.support == at(19, 18)
}
