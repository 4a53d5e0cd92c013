import ./rules/mine { Mine }
import ./rules/survey { Rock }

fn at(x: Int, y: Int) -> Cell { y * grid.width + x }

test "each kind of place in a small room has its caption" {
  var dug = Mine(List.filled(grid.cell_count, Rock { salt: 20, span: 4 }), at(50, 50))
  _ = dug.advance(grid.around(at(52, 52), 2) + [at(49, 52), at(55, 52), at(52, 49), at(52, 55)])
  expect inspect(dug.survey, at(52, 52)).caption()
    == "This roof is 8.0 m from support. Its rock allows 8 m."
  expect inspect(dug.survey, at(52, 54)).caption()
    == "This roof is 4.0 m from support. Its rock allows 8 m."
  expect inspect(dug.survey, at(55, 55)).caption() == "This wall is 80% salt."
  expect inspect(dug.survey, at(52, 55)) == :pillar
  expect inspect(dug.survey, at(56, 56)) == :hidden
}
