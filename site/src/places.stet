// Converts between cells and points. A point is measured in cells from the grid's top left corner.
import shading { Vec2, vec2 }
import ./rules/grid { Cell }

pub const size = vec2(F32(grid.width), F32(grid.height))
pub const middle = size / 2

pub fn center_of(cell: Cell) -> Vec2 {
  vec2(F32(grid.column(cell)) + 0.5, F32(grid.row(cell)) + 0.5)
}

pub fn is_on_grid(point: Vec2) -> Bool { 0 <= point.x < size.x and 0 <= point.y < size.y }

// For a point that's off the grid, this is the nearest cell on it.
pub fn cell_under(point: Vec2) -> Cell {
  point.y.floor().to_int_clamped(0, grid.height - 1) * grid.width
    + point.x.floor().to_int_clamped(0, grid.width - 1)
}

pub fn distance(cell: Cell, point: Vec2) -> F32 { (center_of(cell) - point).length() }

pub fn cells_within(radius: F32, point: Vec2) -> List<Cell> {
  reach = u8(radius.round().to_int_clamped(0, 255))
  grid.around(cell_under(point), reach).filter(cell => distance(cell, point) <= radius)
}

// The cells under a straight line, in order. It's tried at every half cell, so some come twice.
pub fn cells_along(from: Vec2, to: Vec2) -> List<Cell> {
  claim result.last() == cell_under(to)

  count = ((to - from).length() * 2).ceil().to_int_clamped(0, grid.cell_count)
  List.filled_by(count, k => cell_under(from.mix(to, F32(k) / F32(count)))) + [cell_under(to)]
}

// How far a point is inside the grid's nearest edge. It's negative outside.
pub fn margin(point: Vec2) -> F32 {
  min(min(point.x, size.x - point.x), min(point.y, size.y - point.y))
}

test "a cell is under its own center" (cell: Cell) { expect cell_under(center_of(cell)) == cell }

// The claims about captions take center_of on trust, so this tries all of its inputs.
test "every cell is the unit square at its column and row" {
  for cell in 0..144_000 {
    corner = vec2(F32(cell % 480), F32(cell / 480))
    expect center_of(cell) == corner + 0.5
    expect cell_under(corner) == cell and cell_under(corner + 0.99) == cell
  }
}

expect cell_under(vec2(-5, 1.9)) == 480
expect cells_within(1, vec2(9.5, 9.5)).size == 5
expect cells_along(vec2(2.25, 0.5), vec2(0.25, 0.5)) == [2, 1, 1, 0, 0]
expect cells_along(vec2(2.5, 1.5), vec2(2.5, 1.5)) == [482]
expect margin(vec2(483, 100)) == -3
