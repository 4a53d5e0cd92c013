import ./grid
import ./survey { Survey }

// A slow check of one cell's roof, which uses none of roof.stet's geometry or its record of
// supports.
pub fn is_held(survey: Survey, cell: Int, span: Int) -> Bool {
  (x, y) = (cell % 480, cell / 480)
  for down in -span..=span {
    for across in -span..=span {
      if across * across + down * down <= span * span and is_stout(survey, x + across, y + down) {
        return true
      }
    }
  }

  false
}

// The rock beyond the edge stands, but is never a support's middle.
fn is_stout(survey: Survey, x: Int, y: Int) -> Bool {
  if grid.cell_at(x, y) is none { return false }
  for k in 0..9 {
    if grid.cell_at(x + k % 3 - 1, y + k / 3 - 1) is some(cell) and survey.is_open(cell) {
      return false
    }
  }

  true
}
