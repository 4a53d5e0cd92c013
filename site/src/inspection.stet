// What the survey says about one place, for the visitor who points at it.
import shading { Vec2 }
import ./places
import ./rules/grid { Cell, cell_meters }
import ./rules/survey { Survey, pure_salt }

pub type Finding = hidden | wall(salt: Int) | pillar | roof(at: Vec2, support: Vec2, span: Int)

pub fn inspect(survey: Survey, cell: Cell) -> Finding {
  if survey.roof.bays[cell] is some(bay) {
    :roof(places.center_of(cell), places.center_of(bay.support), bay.span)
  } else if survey.required[cell] or is_pillar_heart(survey, cell) {
    :pillar
  } else if survey.seen[cell] is some(rock) {
    :wall(rock.salt)
  } else {
    :hidden
  }
}

// No miner can reach the middle of a pillar, so it's never tried and never marked.
fn is_pillar_heart(survey: Survey, cell: Cell) -> Bool {
  grid.around(cell, 1).all(near => near == cell or survey.required[near])
}

pub fn Finding.caption(self) -> Text {
  match self {
    :hidden => "No miner has seen this rock. Click, and they'll drive a road to it."
    :wall(salt) => "This wall is {salt * 100 / pure_salt}% salt."
    :pillar => "This pillar has to stay. Without it, some roof would be too far from support."
    :roof(at, support, span) => {
      meters = F64((at - support).length()) * F64(cell_meters)
      "This roof is {meters.to_fixed(1)} m from support. Its rock allows {span * cell_meters} m."
    }
  }
}
