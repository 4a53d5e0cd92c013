import random
import ../helpers/cells { at }
import ./mine { Mine }
import ./roof_check { is_held }
import ./survey { Rock }

// The middle of this room's roof rests on the block behind its bottom wall, and only just.
fn room_at_its_limit() -> Survey {
  var dug = Mine(List.filled(cell_count, Rock { salt: 20, span: 4 }), at(50, 50))
  _ = dug.advance(grid.around(at(52, 52), 2) + [at(49, 52), at(55, 52), at(52, 49)])
  dug.survey
}

test "a roof falls when its last support is spoiled, and takes no other with it" {
  survey = room_at_its_limit()
  expect falling_roof(survey, Set()).is_empty()
  expect falling_roof(survey, Set.of([at(50, 55)])).is_empty()
  expect falling_roof(survey, Set.of([at(52, 55)])).keys() == [at(52, 52)]
}

test "the roof over unseen rock counts as the weakest, however strong it really is" {
  survey = Mine(List.filled(cell_count, Rock { salt: 20, span: 10 }), at(0, 0)).survey
  expect falling_roof(survey, Set.of(grid.around(at(99, 99), 2))).is_empty()
  expect falling_roof(survey, Set.of(grid.around(at(99, 99), 3))).keys() == [at(99, 99)]
}

test "just the roof that a slow check finds unheld falls, in the middle and at each edge and corner" {
  set_time_limit(5m)
  shaft = at(each(0, 240, 479), each(0, 150, 299))
  room = grid.around(shaft, 20).sorted_by(cell => distance_squared(cell, shaft))
  var rng = random.new(u32(shaft)), bed = List.filled(cell_count, Rock { salt: 20, span: 4 })
  for cell in room { bed[cell].span = 4 + rng.below(7) }
  var dug = Mine(bed, shaft), fallen = 0
  _ = dug.advance(room)

  survey = dug.survey
  for rarity in [1, 3, 10, 40] {
    taken = Set.of(room.filter(cell => not survey.is_open(cell) and rng.below(rarity) == 0))
    unheld = room.filter(cell => {
      span = survey.seen[cell]?.span else 4
      (survey.is_open(cell) or taken.has(cell))
        and not is_held(cell, span, near => survey.is_open(near) or taken.has(near))
    })

    expect falling_roof(survey, taken) == Set.of(unheld)
    fallen += unheld.size
  }

  expect fallen > 100
}
