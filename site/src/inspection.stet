// What the survey says about one place, for the visitor who points at it.
import shading { Vec2 }
import ./places
import ./rules/grid { Cell, cell_meters }
import ./rules/roof { Span, holds, is_nearest }
import ./rules/survey { Survey, is_enclosed, is_part_of_pillar, is_walled_in, pure_salt }

pub type Finding = hidden | wall(salt: Int) | pillar | roof(at: Vec2, support: Vec2, span: Span)

pub fn inspect(survey: Survey, cell: Cell) -> Finding {
  spec has_to_stay = survey.required[cell]
    or any patch: Set<Cell> { patch.has(cell) and is_walled_in(survey, patch) }

  claim (result is :roof(_, _, _)) == survey.is_open(cell)
  claim if result is :roof(at, support, span) { is_true_roof(survey, cell, at, support, span) }
  claim (result is :pillar) == (has_to_stay and not survey.is_open(cell))
  claim if result is :wall(salt) { survey.seen[cell]?.salt == salt }
  claim if result is :hidden { survey.seen[cell] is none }

  if survey.roof.bays[cell] is some(bay) {
    :roof(places.center_of(cell), places.center_of(bay.support), bay.span)
  } else if survey.required[cell] or inside_of_pillar(survey, cell) is not none {
    :pillar
  } else if survey.seen[cell] is some(rock) {
    :wall(rock.salt)
  } else {
    :hidden
  }
}

// Whether the miners may yet cut a cell. It's a wall or unseen rock, and no part of a pillar.
pub fn is_diggable(survey: Survey, cell: Cell) -> Bool {
  claim result == not survey.is_floor_or_pillar(cell)

  inspect(survey, cell) is :hidden | :wall(_)
}

// Whether these are an open cell's own center and span, and the center of the nearest support that
// holds it.
spec fn is_true_roof(survey: Survey, cell: Cell, at: Vec2, support: Vec2, span: Span) -> Bool {
  bays = survey.roof.bays
  identical(at, places.center_of(cell)) and bays[cell]?.span == span and any nearest: Cell {
    identical(support, places.center_of(nearest))
      and holds(bays, nearest, cell, span)
      and is_nearest(bays, nearest, cell)
  }
}

// No miner can reach the inside of a pillar, so it's never tried and never marked. This searches
// the unseen rock that's joined to a cell, and returns it all unless it has a wall that isn't
// marked.
//
// It doesn't matter which wall that is, so this goes deep in one direction. way_into in
// miners/road.stet is much like it, but spreads evenly to find the nearest wall.
pub fn inside_of_pillar(survey: Survey, start: Cell) -> Set<Cell>? {
  claim (result is not none)
    == any patch: Set<Cell> { patch.has(start) and is_walled_in(survey, patch) }
  claim if result is some(inside) { inside.has(start) and is_walled_in(survey, inside) }

  if survey.seen[start] is not none { return none }
  var found = Set.of([start]), pending: List<Cell> = [start]
  while pending.pop() is some(cell) {
    invariant found.has(start) and are_joined(survey, start, found)
    invariant every waiting in pending { found.has(waiting) }
    invariant every done in found { pending.has(done) or is_enclosed(survey, found, done) }

    neighbors = neighbors_inward(cell)
    for at, near in neighbors {
      invariant found.has(start) and found.has(cell) and are_joined(survey, start, found)
      invariant every waiting in pending { found.has(waiting) }
      invariant every done in found {
        done == cell or pending.has(done) or is_enclosed(survey, found, done)
      }

      invariant every tried in neighbors[..at] { is_part_of_pillar(survey, found, tried) }

      if survey.seen[near] is none {
        if found.add(near) { pending.push(near) }
      } else if not survey.required[near] {
        return none
      }
    }
  }

  found
}

// Whether these cells are all unseen, and would be inside any pillar that `start` was inside.
spec fn are_joined(survey: Survey, start: Cell, cells: Set<Cell>) -> Bool {
  every cell in cells {
    survey.seen[cell] is none and every patch: Set<Cell> {
      if patch.has(start) and is_walled_in(survey, patch) { patch.has(cell) }
    }
  }
}

// The one nearest the middle of the bed comes last, and so is searched first. From far out, that
// leads straight to the mine's walls, which matters because the pointer asks on every frame.
fn neighbors_inward(cell: Cell) -> List<Cell> {
  claim every near: Cell { result.has(near) == grid.touches(cell, near) }

  middle = places.cell_under(places.middle)
  grid.around(cell, 1).sorted_by(near => -grid.distance_squared(near, middle))
}

pub fn Finding.caption(self) -> Text {
  match self {
    :hidden => "No miner has seen this rock. Click, and they'll drive a road to it."
    :wall(salt) => "This wall is {salt * 100 / pure_salt}% salt."
    :pillar => "This pillar has to stay. Click to see what would fall without it."
    :roof(at, support, span) => {
      meters = F64((at - support).length()) * F64(cell_meters)
      "This roof is {meters.to_fixed(1)} m from support. Its rock allows {span * cell_meters} m."
    }
  }
}
