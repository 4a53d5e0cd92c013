// Once galleries have cut off a block of rich salt, a gang pares it down from the outside. They try
// every cell, so what's left is just what the roof requires.
import shading { Vec2 }
import ../places
import ../rules/grid { Cell }
import ../rules/survey { Survey }

// A block is worth carving if its walls show this many tonnes to a cell.
const rich_salt = 20

// Anything larger than this many cells is taken to be the solid bed.
const largest_block = 500

// A scrap that's too small to be a support is cleared away, whatever it's made of.
const largest_scrap = 5

pub data Hall { block: List<Cell>, middle: Vec2 }

// The halls that can be begun now that this cell has been cut.
pub fn halls_opened_by(survey: Survey, cut: Cell) -> List<Hall> {
  if not has_broken_through(survey, cut) { return [] }
  var halls = List<Hall>(), walked = Set<Cell>()
  for wall in grid.around(cut, 1) {
    if survey.is_open(wall) or walked.has(wall) { continue }
    block = block_behind(survey, wall)
    for cell in block { walked.add(cell) }
    if is_worth_carving(survey, block) { halls.push(Hall { block, middle: middle_of(block) }) }
  }

  halls
}

const ring = [(-1, -1), (0, -1), (1, -1), (1, 0), (1, 1), (0, 1), (-1, 1), (-1, 0)]

// A cut can only have split the rock in two if it has two separate walls around it.
fn has_broken_through(survey: Survey, cut: Cell) -> Bool {
  var wall_count = 0, was_wall = standing_beside(survey, cut, ring[7]) is not none
  for offset in ring {
    is_wall = standing_beside(survey, cut, offset) is not none
    if is_wall and not was_wall { wall_count += 1 }
    was_wall = is_wall
  }

  wall_count > 1
}

fn standing_beside(survey: Survey, cell: Cell, offset: (Int, Int)) -> Cell? {
  beside = try grid.cell_at(grid.column(cell) + offset.0, grid.row(cell) + offset.1)
  if survey.is_open(beside) { none } else { beside }
}

// The standing cells that are joined to a wall. It stops once there are too many for a block.
fn block_behind(survey: Survey, wall: Cell) -> List<Cell> {
  var block: List<Cell> = [wall], found = Set.of([wall]), next = 0
  while next < block.size <= largest_block {
    for side in [(-1, 0), (1, 0), (0, -1), (0, 1)] {
      if standing_beside(survey, block[next], side) is some(cell) and found.add(cell) {
        block.push(cell)
      }
    }

    next += 1
  }

  block
}

// The inside of a block is hidden, so the miners judge it by its walls.
fn is_worth_carving(survey: Survey, block: [Cell]) -> Bool {
  if block.size > largest_block { return false }
  exposed = block.filter_map(cell => survey.seen[cell])
  block.size <= largest_scrap or exposed.sum(rock => rock.salt) >= rich_salt * exposed.size
}

fn middle_of(block: [Cell]) -> Vec2 {
  var sum = Vec2.zero()
  for cell in block { sum += places.center_of(cell) }
  sum / F32(block.size)
}

// Prefers cells that are far from the middle and near the gang, which takes them round the block in
// a spiral. It's none once there's nothing left to try.
pub fn Hall.next_cut(self, survey: Survey, gang: Vec2) -> Cell? {
  @block
    .filter(cell => survey.is_workable(cell))
    .max_by(cell => places.distance(cell, @middle) - places.distance(cell, gang) * 0.3)
}
