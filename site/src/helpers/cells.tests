// Places in the bed, by a cell's column and row.
import shading { Vec2, vec2 }
import ../rules/grid { Cell }

pub fn at(x: Int, y: Int) -> Cell { grid.cell_at(x, y) else panic("that's off the grid") }

// The point in the middle of a cell, which may be beyond the bed.
pub fn center(x: Int, y: Int) -> Vec2 { vec2(F32(x), F32(y)) + 0.5 }

// The cells of a chamber. This checks chamber.stet, so it works out its own distances.
pub fn circle_about(x: Int, y: Int) -> List<Cell> {
  grid.around(at(x, y), 9).filter(cell => (cell % 480 - x).pow(2) + (cell / 480 - y).pow(2) <= 36)
}
