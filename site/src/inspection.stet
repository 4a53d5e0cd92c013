// What the survey says about one place, for the visitor who points at it.
import shading { Vec2 }
import ./places
import ./rules/grid { Cell, cell_meters }
import ./rules/survey { Survey, pure_salt }

pub type Finding = hidden | wall(salt: Int) | pillar | roof(at: Vec2, support: Vec2, span: Int)

pub fn inspect(survey: Survey, cell: Cell) -> Finding {
  spec has_to_stay = survey.required[cell]
    or any patch: Set<Cell> { patch.has(cell) and is_walled_in(survey, patch) }

  claim (result is :roof(_, _, _)) == survey.is_open(cell)
  claim (result is :pillar) == (has_to_stay and not survey.is_open(cell))
  claim if result is :wall(salt) { survey.seen[cell]?.salt == salt }
  claim if result is :hidden { survey.seen[cell] is none }

  if survey.roof.bays[cell] is some(bay) {
    :roof(places.center_of(cell), places.center_of(bay.support), bay.span)
  } else if survey.required[cell] or is_pillar_heart(survey, cell) {
    :pillar
  } else if survey.seen[cell] is some(rock) {
    :wall(rock.salt)
  } else {
    :hidden
  }
}

// Whether these cells are all unseen, and touch nothing but each other and marked walls.
spec fn is_walled_in(survey: Survey, patch: Set<Cell>) -> Bool {
  every cell in patch {
    survey.seen[cell] is none and every near: Cell {
      if grid.touches(cell, near) {
        if survey.seen[near] is none { patch.has(near) } else { survey.required[near] }
      }
    }
  }
}

// No miner can reach the middle of a pillar, so it's never tried and never marked.
fn is_pillar_heart(survey: Survey, cell: Cell) -> Bool {
  grid.around(cell, 1).all(near => near == cell or survey.required[near])
}

pub fn Finding.caption(self) -> Text {
  match self {
    :hidden => "No miner has seen this rock. Click, and they'll drive a road to it."
    :wall(salt) => "This wall is {salt * 100 / pure_salt}% salt."
    :pillar => "This pillar has to stay. Without it, some roof would be too far from support."
    :roof(at, support, span) => {
      meters = F64((at - support).length()) * F64(cell_meters)
      "This roof is {meters.to_fixed(1)} m from support. Its rock allows {span * cell_meters} m."
    }
  }
}
