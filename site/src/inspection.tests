import ./rules/mine { Mine }
import ./rules/survey { Rock }

fn at(x: Int, y: Int) -> Cell { y * grid.width + x }

test "each kind of place in a small room has its caption" {
  var dug = Mine(List.filled(grid.cell_count, Rock { salt: 20, span: 4 }), at(50, 50))
  _ = dug.advance(grid.around(at(52, 52), 2) + [at(49, 52), at(55, 52), at(52, 49), at(52, 55)])
  expect inspect(dug.survey, at(52, 52)).caption()
    == "This roof is 8.0 m from support. Its rock allows 8 m."
  expect inspect(dug.survey, at(52, 54)).caption()
    == "This roof is 4.0 m from support. Its rock allows 8 m."
  expect inspect(dug.survey, at(55, 55)).caption() == "This wall is 80% salt."
  expect inspect(dug.survey, at(52, 55)) == :pillar
  expect inspect(dug.survey, at(56, 56)) == :hidden
}

test "two unseen cells become a pillar when a cut in their last wall is refused" {
  inside = [at(50, 50), at(51, 50)]
  block = grid.around(inside[0], 1) + grid.around(inside[1], 1)
  var dug = Mine(List.filled(grid.cell_count, Rock { salt: 20, span: 4 }), at(48, 48))
  for reach in 2..=6 {
    hall = inside.flat_map(cell => grid.around(cell, u8(reach)))
    _ = dug.advance(hall.filter(cell => not block.has(cell)))
  }

  // This wall touches only one of the two, and only by a corner.
  last_wall = at(52, 51)
  _ = dug.advance(block.filter(cell => cell != last_wall))
  expect block.all(cell => dug.survey.required[cell] == not (inside.has(cell) or cell == last_wall))
  for cell in inside { expect inspect(dug.survey, cell) == :hidden }

  expect dug.advance([last_wall]) == [:refused]
  for cell in inside { expect inspect(dug.survey, cell) == :pillar }
}
