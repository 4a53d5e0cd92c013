import ./grid
import ./survey { Survey }

// These are slow checks of one cell's roof, which use none of roof.stet's geometry or its record of
// supports.
pub fn is_held(survey: Survey, cell: Int, span: Int) -> Bool {
  squared_distance_to_support(survey, cell, span) is not none
}

// This is none if there's no support within the span.
pub fn squared_distance_to_support(survey: Survey, cell: Int, span: Int) -> Int? {
  (x, y) = (cell % 480, cell / 480)
  var least: Int? = none
  for down in -span..=span {
    for across in -span..=span {
      distance = across * across + down * down
      if distance <= (least else (span * span)) and is_stout(survey, x + across, y + down) {
        least = distance
      }
    }
  }

  least
}

// The rock beyond the edge stands, but is never a support's middle.
fn is_stout(survey: Survey, x: Int, y: Int) -> Bool {
  if grid.cell_at(x, y) is none { return false }
  for k in 0..9 {
    if grid.cell_at(x + k % 3 - 1, y + k / 3 - 1) is some(cell) and survey.is_open(cell) {
      return false
    }
  }

  true
}
