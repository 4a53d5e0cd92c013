import ./grid { Cell }

// These are slow checks of one cell's roof, which use none of roof.stet's geometry or its record of
// supports.
pub fn is_held(cell: Int, span: Int, is_open: fn(Cell) -> Bool) -> Bool {
  squared_distance_to_support(cell, span, is_open) is not none
}

// This is none if there's no support within the span.
pub fn squared_distance_to_support(cell: Int, span: Int, is_open: fn(Cell) -> Bool) -> Int? {
  (x, y) = (cell % 480, cell / 480)
  var least: Int? = none
  for down in -span..=span {
    for across in -span..=span {
      distance = across * across + down * down
      if distance <= (least else (span * span)) and is_stout(x + across, y + down, is_open) {
        least = distance
      }
    }
  }

  least
}

// The rock beyond the edge stands, but is never a support's middle.
fn is_stout(x: Int, y: Int, is_open: fn(Cell) -> Bool) -> Bool {
  if grid.cell_at(x, y) is none { return false }
  for k in 0..9 {
    if grid.cell_at(x + k % 3 - 1, y + k / 3 - 1) is some(cell) and is_open(cell) { return false }
  }

  true
}
