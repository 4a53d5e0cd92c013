// All that the miners know. Their code is given a Survey and never the Mine, so it has no way to
// read the hidden bed.
import ./grid { Cell, cell_count }
import ./roof { Roof, Span }

// The tonnes of salt in a cell that's nothing else.
pub const pure_salt = 25

pub type Tonnes = Int where 0 <= it <= pure_salt

// One cell of the bed. `grain` is the direction of its layers, in 256ths of a turn.
pub data Rock { salt: Tonnes, span: Span, grain: u8 = 0 }

// `seen` has each exposed cell's rock as it was found. `required` marks the cells that the miners
// wanted to cut and had to leave.
pub data Survey { seen: List<Rock?>, required: List<Bool>, roof: Roof }
  where seen.size == cell_count and required.size == cell_count

pub fn Survey.is_open(self, cell: Cell) -> Bool { @roof.is_open(cell) }

// Whether a cell is part of a wall that the miners may still try to cut.
pub fn Survey.is_workable(self, cell: Cell) -> Bool {
  @seen[cell] is not none and not @is_open(cell) and not @required[cell]
}

pub spec fn Survey.required_count(self) -> Int { @required.count(is_required => is_required) }

pub spec fn Survey.is_same_at(self, other: Survey, cell: Cell) -> Bool {
  @seen[cell] == other.seen[cell]
    and @required[cell] == other.required[cell]
    and @roof.bays[cell] == other.roof.bays[cell]
}

pub spec fn Survey.is_same_as(self, other: Survey) -> Bool {
  every cell: Cell { @is_same_at(other, cell) }
}

// Whether a bed has just the rock that was seen, wherever any was.
pub spec fn Survey.is_true_of(self, bed: [Rock]) -> Bool {
  every cell: Cell { @seen[cell] is none or @seen[cell] == bed.get(cell) }
}

pub spec fn Survey.has_seen_all_of(self, earlier: Survey) -> Bool {
  every cell: Cell {
    earlier.seen[cell] is none or @seen[cell] == earlier.seen[cell]
  }
}

// Whether these cells are all unseen, and touch nothing but each other and marked walls.
pub spec fn is_walled_in(survey: Survey, patch: Set<Cell>) -> Bool {
  every cell in patch {
    survey.seen[cell] is none and is_enclosed(survey, patch, cell)
  }
}

// A pillar is its marked walls, and any unseen rock that they wall in.
pub spec fn Survey.is_floor_or_pillar(self, cell: Cell) -> Bool {
  @is_open(cell)
    or @required[cell]
    or any patch: Set<Cell> { patch.has(cell) and is_walled_in(self, patch) }
}

pub spec fn is_enclosed(survey: Survey, patch: Set<Cell>, cell: Cell) -> Bool {
  every near: Cell {
    if grid.touches(cell, near) { is_part_of_pillar(survey, patch, near) }
  }
}

pub spec fn is_part_of_pillar(survey: Survey, patch: Set<Cell>, cell: Cell) -> Bool {
  if survey.seen[cell] is none { patch.has(cell) } else { survey.required[cell] }
}
