// The circle that a visitor has asked to have cleared. Its gang tries every cell, salt or marl, so
// what's left is just what the roof requires. chamber_life.stet tells when it has a gang.
import ../rules/grid { Cell, cell_meters, distance_squared }
import ../rules/survey { Survey }

const radius = 6

pub data Chamber { center: Cell }

// Whether a cell is within 12 m, center to center.
pub spec fn Chamber.covers(self, cell: Cell) -> Bool {
  distance_squared(cell, @center) * cell_meters * cell_meters <= 12 * 12
}

// Whether a gang has anything to try now. Without a wall, there may still be unseen rock to come.
pub spec fn Chamber.has_wall(self, survey: Survey) -> Bool {
  any cell: Cell { @covers(cell) and survey.is_workable(cell) }
}

// Whether it's finished for good, with nothing left of its circle but floor and pillars.
pub spec fn Chamber.is_cleared(self, survey: Survey) -> Bool {
  every cell: Cell {
    if @covers(cell) { survey.is_floor_or_pillar(cell) }
  }
}

// Chooses the wall that's nearest the middle, so that the chamber opens out from there.
pub fn Chamber.next_cut(self, survey: Survey) -> Cell? {
  claim (result is not none) == @has_wall(survey)
  claim if result is some(cell) { @covers(cell) and survey.is_workable(cell) }

  @circle().filter(cell => survey.is_workable(cell)).min_by(cell => distance_squared(cell, @center))
}

pub fn Chamber.circle(self) -> List<Cell> {
  claim every cell: Cell { result.has(cell) == @covers(cell) }

  grid.around(@center, radius).filter(cell => distance_squared(cell, @center) <= radius * radius)
}
