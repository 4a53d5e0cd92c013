// A round room that a visitor has asked for. Its gang tries every cell in the circle, salt or marl,
// so what's left is just what the roof requires.
import ../inspection { is_diggable }
import ../rules/grid { Cell, cell_meters, distance_squared }
import ../rules/survey { Survey }

const radius = 6

pub data Chamber { center: Cell }

// Whether a cell is within 12 m, center to center.
pub spec fn Chamber.covers(self, cell: Cell) -> Bool {
  distance_squared(cell, @center) * cell_meters * cell_meters <= 12 * 12
}

// Whether it has no wall left that the miners may try.
pub spec fn Chamber.is_done(self, survey: Survey) -> Bool {
  every cell: Cell { not (@covers(cell) and survey.is_workable(cell)) }
}

// Whether nothing is left of its circle but floor and pillars.
pub spec fn Chamber.is_cleared(self, survey: Survey) -> Bool {
  every cell: Cell {
    if @covers(cell) { survey.is_floor_or_pillar(cell) }
  }
}

pub fn Chamber.has_rock(self, survey: Survey) -> Bool {
  claim result == not @is_cleared(survey)

  @circle().any(cell => is_diggable(survey, cell))
}

// Chooses the wall that's nearest the middle, so that the room opens out from there.
pub fn Chamber.next_cut(self, survey: Survey) -> Cell? {
  claim (result is none) == @is_done(survey)
  claim if result is some(cell) { @covers(cell) and survey.is_workable(cell) }

  @circle().filter(cell => survey.is_workable(cell)).min_by(cell => distance_squared(cell, @center))
}

fn Chamber.circle(self) -> List<Cell> {
  claim every cell: Cell { result.has(cell) == @covers(cell) }

  grid.around(@center, radius).filter(cell => distance_squared(cell, @center) <= radius * radius)
}
