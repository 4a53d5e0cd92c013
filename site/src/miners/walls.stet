// What a miner can tell by looking at the walls nearby.
import math { tau }
import shading { Vec2, direction }
import ../inspection { is_diggable }
import ../places
import ../rules/grid { Cell }
import ../rules/survey { Rock, Survey }

// With fewer tonnes than this in a cell, the ground isn't worth following.
pub const paying_salt = 8

pub fn rock_at(survey: Survey, point: Vec2) -> Rock? { survey.seen[places.cell_under(point)] }

pub fn is_diggable_at(survey: Survey, point: Vec2) -> Bool {
  claim result == not survey.is_floor_or_pillar(places.cell_under(point))

  is_diggable(survey, places.cell_under(point))
}

pub fn grain_of(rock: Rock) -> Vec2 { direction(F32(rock.grain) / 256 * tau) }

// How far apart to drive galleries, so that one pillar in each block can hold this roof.
pub fn spacing_under(rock: Rock) -> F32 { F32(rock.span) * 1.1 + 2.2 }

pub fn nearest_workable(survey: Survey, point: Vec2, radius: F32) -> Cell? {
  places.cells_within(radius, point)
    .filter(cell => survey.is_workable(cell))
    .min_by(cell => places.distance(cell, point))
}

// Points toward the richer of the rock that's been seen around a point, and is longer where the
// difference is greater.
pub fn toward_richer(survey: Survey, point: Vec2) -> Vec2 {
  here = rock_at(survey, point) else return Vec2.zero()
  var pull = Vec2.zero()
  for cell in places.cells_within(2.4, point) {
    if survey.seen[cell] is some(rock) {
      pull += (places.center_of(cell) - point) * F32(rock.salt - here.salt)
    }
  }

  pull / (pull.length() + 20)
}
