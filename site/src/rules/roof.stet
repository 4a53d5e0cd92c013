// Which cells have been cut, and what holds up the roof over each of them.
import ./grid { Cell, are_near, around, cell_count, distance_squared, touches }

pub const shortest_span = 4
pub const longest_span = 10

// How far, in cells, a piece of roof may be from support.
pub type Span = Int where shortest_span <= it <= longest_span

// The roof over one open cell, and the nearest support, which it rests on.
pub data Bay { span: Span, support: Cell }

// A cell has a bay once it's been cut, and none while its rock stands.
pub type Roof { pub readonly bays: List<Bay?> } where bays.size == cell_count
  // No roof is ever farther from support than its span.
  claim every cell: Cell {
    if @bays[cell] is some(bay) { holds(@bays, bay.support, cell, bay.span) }
  }
  // The distance that's on record is the true one, since no other support is nearer.
  claim every cell: Cell {
    if @bays[cell] is some(bay) { is_nearest(@bays, bay.support, cell) }
  }

// A sliver carries only what's directly on it, so a support is the middle of three cells by three
// that all stand. The middle has to be on the grid, but the rest may be the rock beyond the edge.
pub spec fn is_solid(bays: [Bay?], middle: Cell) -> Bool {
  every other: Cell {
    if touches(middle, other) { bays[other] is none }
  }
}

// A support holds any roof whose span reaches that far.
pub spec fn holds(bays: [Bay?], support: Cell, cell: Cell, span: Span) -> Bool {
  distance_squared(cell, support) <= span * span and is_solid(bays, support)
}

// Whether no support anywhere on the grid is nearer to `cell` than this one.
pub spec fn is_nearest(bays: [Bay?], support: Cell, cell: Cell) -> Bool {
  every nearer: Cell {
    if distance_squared(cell, nearer) < distance_squared(cell, support) {
      not is_solid(bays, nearer)
    }
  }
}

// Whether cutting `rock` would spoil every support that holds the roof over `cell`.
pub spec fn depends_on(bays: [Bay?], cell: Cell, span: Span, rock: Cell) -> Bool {
  every support: Cell {
    if holds(bays, support, cell, span) { touches(support, rock) }
  }
}

// Whether some roof would fall if `rock` were cut. That may be its own, which has this span.
pub spec fn is_needed(bays: [Bay?], rock: Cell, span: Span) -> Bool {
  depends_on(bays, rock, span, rock) or any cell: Cell {
    bays[cell] is some(bay) and depends_on(bays, cell, bay.span, rock)
  }
}

// A cut can only move the supports of the roofs that are in reach of it.
pub spec fn is_in_reach(cut: Cell, cell: Cell) -> Bool { are_near(cut, cell, longest_span + 1) }

// Rock is never put back, so what the roof needs once, it needs for good.
pub proof fn stays_needed(before: Roof, after: Roof, rock: Cell, span: Span) {
  require is_needed(before.bays, rock, span)
  require every cell: Cell {
    if before.bays[cell] is some(bay) { after.bays[cell]?.span == bay.span }
  }

  claim is_needed(after.bays, rock, span)

  prove every cell: Cell {
    if before.bays[cell] is some(bay) and depends_on(before.bays, cell, bay.span, rock) {
      after.bays[cell] is some(later) and depends_on(after.bays, cell, later.span, rock)
    }
  }
}

pub fn Roof.new() -> Roof {
  claim every cell: Cell { not result.is_open(cell) }

  Roof { bays: List.filled(cell_count, none) }
}

pub fn Roof.is_open(self, cell: Cell) -> Bool { @bays[cell] is not none }

// Opens a cell whose roof has this span, or returns false if some roof would then fall.
pub fn Roof.open(edit self, rock: Cell, span: Span) -> Bool {
  require not @is_open(rock)

  claim result == not is_needed(old @bays, rock, span)
  claim if result { @bays[rock]?.span == span } else { identical(self, old self) }
  claim every cell: Cell { cell == rock or @bays[cell]?.span == (old @bays)[cell]?.span }
  claim every cell: Cell { is_in_reach(rock, cell) or @bays[cell] == (old @bays)[cell] }

  support = nearest_support(@bays, rock, span, without: rock) else return false
  moved = @bays_moved_off(rock) else return false
  for cell, bay in moved {
    invariant every other: Cell {
      @bays[other]
        == if moved.has(other) and not _rest.has(other) {
          moved.get(other)
        } else {
          (old @bays)[other]
        }
    }

    @bays[cell] = bay
  }

  @bays[rock] = Bay { span, support }
  true
}

// Finds a new support for each bay that rests on `rock`. It's none if one of them has no other.
fn Roof.bays_moved_off(self, rock: Cell) -> Map<Cell, Bay>? {
  claim match result {
    some(moved) => every cell: Cell { is_settled(@bays, moved.get(cell), cell, rock) }
    none => any cell: Cell {
      @bays[cell] is some(bay) and depends_on(@bays, cell, bay.span, rock)
    }
  }

  claim if result is some(moved) {
    every cell, _ in moved { is_in_reach(rock, cell) }
  }

  var moved = Map<Cell, Bay>()
  nearby = around(rock, longest_span + 1)
  prove every cell: Cell {
    if @bays[cell] is some(bay) { are_near(cell, bay.support, longest_span) }
  } by {
    if @bays[cell] is some(bay) { within_square(cell, bay.support, bay.span) }
  }

  for at, cell in nearby {
    invariant every done: Cell {
      if moved.has(done) or not nearby[at..].has(done) {
        is_settled(@bays, moved.get(done), done, rock)
      }
    }

    if @bays[cell] is some(bay) and touches(bay.support, rock) {
      support = try nearest_support(@bays, cell, bay.span, without: rock)
      moved[cell] = Bay { span: bay.span, support }
    }
  }

  moved
}

// Whether a cell's roof can do without `rock`, once any replacement for its bay has been made.
spec fn is_settled(bays: [Bay?], replacement: Bay?, cell: Cell, rock: Cell) -> Bool {
  before = bays[cell] else return replacement is none
  bay = replacement else before
  bay.span == before.span
    and holds(bays, bay.support, cell, bay.span)
    and is_nearest_without(bays, bay.support, cell, rock)
}

// Whether cutting `rock` would spare this support, and spoil any that's nearer to `cell`.
spec fn is_nearest_without(bays: [Bay?], support: Cell, cell: Cell, rock: Cell) -> Bool {
  not touches(support, rock) and every nearer: Cell {
    if distance_squared(cell, nearer) < distance_squared(cell, support) and is_solid(bays, nearer) {
      touches(nearer, rock)
    }
  }
}

pub proof fn within_square(cell: Cell, support: Cell, span: Span) {
  require distance_squared(cell, support) <= span * span

  claim are_near(cell, support, span)
}

// The nearest support that would still hold the roof over `cell` once `without` had been cut.
fn nearest_support(bays: [Bay?], cell: Cell, span: Span, without: Cell) -> Cell? {
  require bays.size == cell_count

  claim match result {
    some(support) =>
      holds(bays, support, cell, span) and is_nearest_without(bays, support, cell, without)
    none => depends_on(bays, cell, span, without)
  }

  var nearest: Cell? = none, limit = span * span
  candidates = around(cell, u8(span))
  prove every support: Cell {
    if distance_squared(cell, support) <= span * span { candidates.has(support) }
  }

  for at, support in candidates {
    invariant match nearest {
      some(found) => holds(bays, found, cell, span)
        and not touches(found, without)
        and limit == distance_squared(cell, found) - 1
      none => limit == span * span
    }

    invariant every tried in candidates[..at] {
      if distance_squared(cell, tried) <= limit and is_solid(bays, tried) {
        touches(tried, without)
      }
    }

    distance = distance_squared(cell, support)
    if distance <= limit and not touches(support, without) and is_support(bays, support) {
      (nearest, limit) = (support, distance - 1)
    }
  }

  nearest
}

fn is_support(bays: [Bay?], cell: Cell) -> Bool {
  require bays.size == cell_count

  claim result == is_solid(bays, cell)

  // Most cells in a hall fail the first test, which saves listing their neighbors.
  bays[cell] is none and around(cell, 1).all(other => bays[other] is none)
}
