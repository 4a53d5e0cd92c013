// Which cells make up one pillar, and which pillar a visitor means.
import ./inspection { inspect }
import ./rules/grid { Cell, distance_squared, touches }
import ./rules/survey { Survey }

// How far, in cells, a pillar can be chosen from.
const reach = 4

pub spec fn is_pillar_cell(survey: Survey, cell: Cell) -> Bool {
  survey.is_floor_or_pillar(cell) and not survey.is_open(cell)
}

// Whether `cells` has each cell of a pillar that touches this one, by side or corner.
spec fn has_all_beside(survey: Survey, cells: Set<Cell>, cell: Cell) -> Bool {
  every near: Cell {
    if touches(cell, near) and is_pillar_cell(survey, near) { cells.has(near) }
  }
}

spec fn has_whole_pillars(survey: Survey, cells: Set<Cell>) -> Bool {
  every cell in cells { has_all_beside(survey, cells, cell) }
}

// Two cells are in one pillar if whole pillars can't be chosen so as to have one and not the other.
pub spec fn are_one_pillar(survey: Survey, one: Cell, other: Cell) -> Bool {
  is_pillar_cell(survey, one) and is_pillar_cell(survey, other) and every cells: Set<Cell> {
    if has_whole_pillars(survey, cells) { cells.has(one) == cells.has(other) }
  }
}

// This is empty if the cell isn't part of a pillar.
pub fn pillar_at(survey: Survey, start: Cell) -> Set<Cell> {
  claim every cell: Cell { result.has(cell) == are_one_pillar(survey, start, cell) }

  if not is_in_pillar(survey, start) { return Set() }
  var found = Set.of([start]), pending: List<Cell> = [start]
  while pending.pop() is some(cell) {
    invariant found.has(start) and every joined in found { are_one_pillar(survey, start, joined) }
    invariant every waiting in pending { found.has(waiting) }
    invariant every done in found { pending.has(done) or has_all_beside(survey, found, done) }

    neighbors = grid.around(cell, 1)
    for at, near in neighbors {
      invariant found.has(start) and found.has(cell)
      invariant every joined in found { are_one_pillar(survey, start, joined) }
      invariant every waiting in pending { found.has(waiting) }
      invariant every done in found {
        done == cell or pending.has(done) or has_all_beside(survey, found, done)
      }

      invariant every tried in neighbors[..at] {
        found.has(tried) or not is_pillar_cell(survey, tried)
      }

      if not found.has(near) and is_in_pillar(survey, near) {
        found.add(near)
        pending.push(near)
      }
    }
  }

  found
}

fn is_in_pillar(survey: Survey, cell: Cell) -> Bool {
  claim result == is_pillar_cell(survey, cell)

  inspect(survey, cell) is :pillar
}

// The pillar's cell that a click chooses. It's the clicked one, or from a floor the nearest within
// 8 m. Cells are numbered in rows, so of two that are as near, the lesser is the upper or the left.
pub fn aim(survey: Survey, clicked: Cell) -> Cell? {
  claim if not survey.is_open(clicked) {
    result == if is_pillar_cell(survey, clicked) { some(clicked) } else { none }
  }

  claim if survey.is_open(clicked) {
    match result {
      some(chosen) => is_within_8_m(survey, clicked, chosen) and every other: Cell {
        if is_within_8_m(survey, clicked, other) {
          (distance_squared(clicked, chosen), chosen) <= (distance_squared(clicked, other), other)
        }
      }
      none => every cell: Cell { not is_within_8_m(survey, clicked, cell) }
    }
  }

  if is_in_pillar(survey, clicked) { return clicked }
  if not survey.is_open(clicked) { return none }
  prove every cell: Cell {
    if is_within_8_m(survey, clicked, cell) { grid.are_near(clicked, cell, reach) }
  }

  grid.around(clicked, reach)
    .filter(cell => distance_squared(clicked, cell) <= reach * reach and is_in_pillar(survey, cell))
    .min_by(cell => (distance_squared(clicked, cell), cell))
}

spec fn is_within_8_m(survey: Survey, floor: Cell, cell: Cell) -> Bool {
  is_pillar_cell(survey, cell) and distance_squared(floor, cell) * 2 * 2 <= 8 * 8
}
