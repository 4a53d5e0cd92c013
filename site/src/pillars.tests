import ./helpers/cells { at }
import ./rules/mine { Mine }
import ./rules/survey { Rock }

// It has one cut cell, at the shaft, and whichever cells are said to be required.
fn floor_among(required: [Cell]) -> Survey {
  rock = Rock { salt: 20, span: 4 }
  var dug = Mine(List.filled(grid.cell_count, rock), at(240, 150))
  _ = dug.advance([at(240, 150)])
  var survey = dug.survey
  for cell in required { (survey.seen[cell], survey.required[cell]) = (rock, true) }
  survey
}

test "a pillar is joined by side and corner, and has its inside once that's sealed" {
  ring = grid.around(at(250, 160), 1).filter(cell => cell != at(250, 160))
  survey = floor_among(ring + [at(252, 162), at(254, 162)])
  whole = Set.of(ring + [at(250, 160), at(252, 162)])
  for cell in whole { expect pillar_at(survey, cell) == whole }
  expect pillar_at(survey, at(254, 162)).keys() == [at(254, 162)]
  for cell in [at(240, 150), at(241, 150), at(253, 162)] {
    expect pillar_at(survey, cell).is_empty()
  }

  var unsealed = survey
  unsealed.required[ring[0]] = false
  expect pillar_at(unsealed, ring[1]) == Set.of(ring[1..] + [at(252, 162)])
}

test "a pillar doesn't go round the bed's edge to the next row" {
  expect pillar_at(floor_among([at(479, 9), at(0, 10)]), at(479, 9)).size == 1
}

test "from a floor, the nearest pillar within 8 m is chosen, and in a tie the upper, then the left" {
  floor = at(240, 150)
  expect aim(floor_among([at(240, 154)]), floor) == at(240, 154)
  expect aim(floor_among([at(241, 154), at(237, 147)]), floor) is none
  expect aim(floor_among([at(240, 147), at(242, 152)]), floor) == at(242, 152)
  expect aim(floor_among([at(237, 150), at(240, 147), at(240, 153)]), floor) == at(240, 147)
  expect aim(floor_among([at(238, 151), at(242, 149)]), floor) == at(242, 149)
  expect aim(floor_among([at(237, 150), at(243, 150)]), floor) == at(237, 150)
}

test "a wall or hidden rock chooses no pillar, however near one is" {
  survey = floor_among([at(242, 150)])
  expect aim(survey, at(242, 150)) == at(242, 150)
  expect aim(survey, at(241, 150)) is none and aim(survey, at(243, 150)) is none
}
