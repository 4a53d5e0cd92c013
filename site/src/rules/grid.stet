// The mine is laid out on a grid of square cells, which are numbered in rows from the top left.

pub const width = 480
pub const height = 300
pub const cell_count = width * height
pub const cell_meters = 2

pub type Cell = Int where 0 <= it < cell_count

pub fn column(cell: Cell) -> Int { cell % width }

pub fn row(cell: Cell) -> Int { cell / width }

pub fn cell_at(x: Int, y: Int) -> Cell? {
  if 0 <= x < width and 0 <= y < height { y * width + x } else { none }
}

// Distances are compared by their squares, which keeps the rules in whole numbers.
pub fn distance_squared(a: Cell, b: Cell) -> Int {
  (across, down) = (column(a) - column(b), row(a) - row(b))
  across * across + down * down
}

// Whether two cells are at most `reach` columns and `reach` rows apart.
pub fn are_near(a: Cell, b: Cell, reach: Int) -> Bool {
  (column(a) - column(b)).abs() <= reach and (row(a) - row(b)).abs() <= reach
}

// A cell touches itself and its eight neighbors.
pub fn touches(a: Cell, b: Cell) -> Bool { are_near(a, b, 1) }

// The rules and their claims both measure with the functions above, so this ties those to plain
// geometry.
pub proof fn measures_are_true(a: Cell, b: Cell, x: Int, y: Int, across: Int, down: Int) {
  require cell_at(x, y) == a
  require 0 <= x + across < width and b == (y + down) * width + x + across

  claim distance_squared(a, b) == across * across + down * down
  claim touches(a, b) == (-1 <= across <= 1 and -1 <= down <= 1)
}

// The square of cells around `center`, without any that would be off the grid.
pub fn around(center: Cell, reach: u8) -> List<Cell> {
  claim every cell: Cell { result.has(cell) == are_near(center, cell, reach) }

  (left, right) = (max(column(center) - reach, 0), min(column(center) + reach + 1, width))
  (top, bottom) = (max(row(center) - reach, 0), min(row(center) + reach + 1, height))
  var cells = List<Cell>()
  for y in top..bottom {
    for x in left..right {
      invariant every cell: Cell {
        cells.has(cell) == (are_near(center, cell, reach) and cell < y * width + x)
      }

      cells.push(y * width + x)
    }
  }

  cells
}

expect around(0, 1) == [0, 1, 480, 481]
expect around(cell_count - 1, 2).size == 9
expect cell_at(480, 0) is none
expect distance_squared(0, 4 * 480 + 3) == 25
