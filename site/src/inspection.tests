import ./helpers/cells { at }
import ./helpers/worlds { worked_for }
import ./miners/lantern { Lantern }
import ./rules/mine { Mine }
import ./rules/roof_check { squared_distance_to_support }
import ./rules/survey { Rock }

test "each kind of place in a small room has its caption" {
  var dug = Mine(List.filled(grid.cell_count, Rock { salt: 20, span: 4 }), at(50, 50))
  _ = dug.advance(grid.around(at(52, 52), 2) + [at(49, 52), at(55, 52), at(52, 49), at(52, 55)])
  expect inspect(dug.survey, at(52, 52)).caption()
    == "This roof is 8.0 m from support. Its rock allows 8 m."
  expect inspect(dug.survey, at(52, 54)).caption()
    == "This roof is 4.0 m from support. Its rock allows 8 m."
  expect inspect(dug.survey, at(55, 55)).caption() == "This wall is 80% salt."
  expect inspect(dug.survey, at(52, 55)) == :pillar
  expect inspect(dug.survey, at(56, 56)) == :hidden
}

test "over each floor of a mine, the lantern measures to the nearest support, and gives the bed's span" {
  set_time_limit(5m)
  var working = worked_for(7, 120)
  expect working.finding() is none and working.figures().refused > 100
  for cell, rock in working.hidden_geology().bed() {
    if not working.mine.survey.is_open(cell) { continue }
    squared = squared_distance_to_support(
      cell,
      rock.span,
      near => working.mine.survey.is_open(near),
    ) else panic("this roof has no support")
    meters = (F64(squared).sqrt() * 2).to_fixed(1)
    working.lantern = Lantern { at: places.center_of(cell) + 0.4, is_lit: true }
    expect working.finding()?.caption()
      == "This roof is {meters} m from support. Its rock allows {rock.span * 2} m."
  }
}

test "two unseen cells become a pillar when a cut in their last wall is refused" {
  inside = [at(50, 50), at(51, 50)]
  block = grid.around(inside[0], 1) + grid.around(inside[1], 1)
  var dug = Mine(List.filled(grid.cell_count, Rock { salt: 20, span: 4 }), at(48, 48))
  for reach in 2..=6 {
    hall = inside.flat_map(cell => grid.around(cell, u8(reach)))
    _ = dug.advance(hall.filter(cell => not block.has(cell)))
  }

  // This wall touches only one of the two, and only by a corner.
  last_wall = at(52, 51)
  _ = dug.advance(block.filter(cell => cell != last_wall))
  expect block.all(cell => dug.survey.required[cell] == not (inside.has(cell) or cell == last_wall))
  for cell in inside { expect inspect(dug.survey, cell) == :hidden }

  expect dug.advance([last_wall]) == [:refused]
  for cell in inside { expect inspect(dug.survey, cell) == :pillar }
}

test "in a whole mine, a road is promised to just the unseen rock that miners can still work toward" {
  set_time_limit(5m)
  survey = worked_for(each(7, 12), each(90.0, 600.0)).mine.survey
  reachable = behind_workable_walls(survey)
  for cell in 0..grid.cell_count {
    if survey.seen[cell] is not none { continue }
    expect inspect(survey, cell) == if reachable.has(cell) { :hidden } else { :pillar }
  }
}

// A slow model, which spreads into the unseen rock from every wall that may still be tried.
fn behind_workable_walls(survey: Survey) -> Set<Cell> {
  var reached = Set<Cell>(), pending = List<Cell>()
  for cell in 0..grid.cell_count {
    if survey.is_workable(cell) { pending.push(cell) }
  }

  while pending.pop() is some(cell) {
    for near in grid.around(cell, 1) {
      if survey.seen[near] is none and reached.add(near) { pending.push(near) }
    }
  }

  reached
}

test "a pillar may be as large as the bed, and one unmarked wall anywhere on it is enough to open it" {
  rock = Rock { salt: 20, span: 4 }
  wall = each(at(240, 150), at(479, 299))
  var survey = Mine(List.filled(grid.cell_count, rock), wall).survey
  expect inspect(survey, at(0, 0)) == :hidden
  survey.required[wall] = true
  expect inspect(survey, at(0, 0)) == :pillar
}
