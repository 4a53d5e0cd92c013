// What a miner can tell by looking at the walls nearby.
import math { tau }
import shading { Vec2, direction }
import ../inspection { inspect }
import ../places
import ../rules/grid { Cell }
import ../rules/survey { Rock, Survey, is_enclosed, is_part_of_pillar, is_walled_in }

// With fewer tonnes than this in a cell, the ground isn't worth following.
pub const paying_salt = 8

pub fn rock_at(survey: Survey, point: Vec2) -> Rock? { survey.seen[places.cell_under(point)] }

pub fn is_rock(survey: Survey, point: Vec2) -> Bool {
  claim result == not survey.is_floor_or_pillar(places.cell_under(point))

  inspect(survey, places.cell_under(point)) is :hidden | :wall(_)
}

pub fn grain_of(rock: Rock) -> Vec2 { direction(F32(rock.grain) / 256 * tau) }

// How far apart to drive galleries, so that one pillar in each block can hold this roof.
pub fn spacing_under(rock: Rock) -> F32 { F32(rock.span) * 1.1 + 2.2 }

pub fn nearest_workable(survey: Survey, point: Vec2, radius: F32) -> Cell? {
  places.cells_within(radius, point)
    .filter(cell => survey.is_workable(cell))
    .min_by(cell => places.distance(cell, point))
}

// The first wall on a straight line. If there's none, but the line ends in unseen rock behind a
// pillar, it's the wall that leads round to that rock.
pub fn next_on_the_way(survey: Survey, from: Vec2, to: Vec2) -> Cell? {
  spec ends_on_rock = not survey.is_floor_or_pillar(places.cell_under(to))

  claim if ends_on_rock { result is not none }

  // Only rock can draw the miners off the line.
  claim if not ends_on_rock and result is some(wall) { places.cells_along(from, to).has(wall) }

  line = places.cells_along(from, to)
  if line.first_where(cell => survey.is_workable(cell)) is some(wall) { return wall }
  if not is_rock(survey, to) { return none }
  last_seen = line.find_last_where(cell => survey.seen[cell] is not none) else -1
  way_into(survey, line[last_seen + 1..])
}

// The wall that's nearest to some unseen cells, going only through unseen rock. A nearer one across
// a floor or a pillar would lead somewhere else.
fn way_into(survey: Survey, unseen: [Cell]) -> Cell? {
  proved require every cell in unseen { survey.seen[cell] is none }

  claim if result is none {
    every cell in unseen { survey.is_floor_or_pillar(cell) }
  }

  var found = Set.of(unseen), queue: List<Cell> = unseen, next = 0
  while queue.get(next) is some(cell) {
    invariant 0 <= next <= queue.size and every start in unseen { found.has(start) }
    invariant every other: Cell { found.has(other) == queue.has(other) }
    invariant every other in found { survey.seen[other] is none }
    invariant every k in 0..next { is_enclosed(survey, found, queue[k]) }

    neighbors = grid.around(cell, 1)
    for at, near in neighbors {
      invariant next < queue.size and queue[next] == cell
      invariant every start in unseen { found.has(start) }
      invariant every other: Cell { found.has(other) == queue.has(other) }
      invariant every other in found { survey.seen[other] is none }
      invariant every k in 0..next { is_enclosed(survey, found, queue[k]) }
      invariant every tried in neighbors[..at] { is_part_of_pillar(survey, found, tried) }

      if survey.seen[near] is none {
        if found.add(near) { queue.push(near) }
      } else if not survey.required[near] {
        // No floor touches unseen rock, so this is a wall.
        return near
      }
    }

    next += 1
  }

  prove is_walled_in(survey, found)
  none
}

// Points toward the richer of the rock that's been seen around a point, and is longer where the
// difference is greater.
pub fn toward_richer(survey: Survey, point: Vec2) -> Vec2 {
  here = rock_at(survey, point) else return Vec2.zero()
  var pull = Vec2.zero()
  for cell in places.cells_within(2.4, point) {
    if survey.seen[cell] is some(rock) {
      pull += (places.center_of(cell) - point) * F32(rock.salt - here.salt)
    }
  }

  pull / (pull.length() + 20)
}
