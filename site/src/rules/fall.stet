// Which roof would fall if some rock that still stands were cut too. It goes by the survey alone.
import ./grid { Cell, cell_count, distance_squared, height, touches, width }
import ./roof { Span, holds, is_needed, is_solid, shortest_span, within_square }
import ./survey { Survey }

// Whether there'd be a roof over this cell, and taking the rock would spoil every support that's
// within its span. A fall spoils none, so it causes no other.
pub spec fn would_fall(survey: Survey, taken: Set<Cell>, cell: Cell) -> Bool {
  (survey.is_open(cell) or taken.has(cell)) and every support: Cell {
    if holds(survey.roof.bays, support, cell, span_over(survey, cell)) {
      is_spoiled(taken, support)
    }
  }
}

spec fn is_spoiled(taken: Set<Cell>, support: Cell) -> Bool {
  any rock in taken { touches(support, rock) }
}

// Rock that nobody has seen counts as the weakest.
fn span_over(survey: Survey, cell: Cell) -> Span {
  claim if survey.roof.bays[cell] is some(bay) { result == bay.span }
  claim if not survey.is_open(cell) { result == (survey.seen[cell]?.span else 4) }

  survey.roof.bays[cell]?.span else survey.seen[cell]?.span else shortest_span
}

// With nothing taken, nothing falls. And the miners' rule is the same as this one, for one wall.
pub proof fn agrees_with_the_miners(survey: Survey, taken: Set<Cell>, wall: Cell, span: Span) {
  spec would_any_fall = any cell: Cell { would_fall(survey, taken, cell) }
  spec is_just_the_wall = every cell: Cell { taken.has(cell) == (cell == wall) }

  claim if taken.is_empty() { not would_any_fall }
  claim if is_just_the_wall and not survey.is_open(wall) and survey.seen[wall]?.span == span {
    would_any_fall == is_needed(survey.roof.bays, wall, span)
  }
}

pub fn falling_roof(survey: Survey, taken: Set<Cell>) -> Set<Cell> {
  claim every cell: Cell { result.has(cell) == would_fall(survey, taken, cell) }

  is_cut = cut_or_taken(survey, taken)
  next = next_supports(is_cut)
  prove every middle: Cell {
    is_uncut_around(is_cut, middle)
      == (is_solid(survey.roof.bays, middle) and not is_spoiled(taken, middle))
  }

  var falling = Set<Cell>()
  for cell in 0..cell_count {
    invariant every done: Cell {
      falling.has(done) == (done < cell and would_fall(survey, taken, done))
    }

    if not is_cut[cell] { continue }

    // A floor whose own support is spared needs no search for another.
    if survey.roof.bays[cell] is some(bay) and next[bay.support] == bay.support { continue }
    if not has_support(is_cut, next, cell, span_over(survey, cell)) { falling.add(cell) }
  }

  falling
}

fn cut_or_taken(survey: Survey, taken: Set<Cell>) -> List<Bool> {
  claim result.size == cell_count
  claim every cell: Cell { result[cell] == (survey.is_open(cell) or taken.has(cell)) }

  var is_cut = List.filled_by(cell_count, cell => survey.is_open(cell))
  for rock in taken { is_cut[rock] = true }
  is_cut
}

spec fn is_uncut_around(is_cut: [Bool], middle: Cell) -> Bool {
  every other: Cell {
    if touches(middle, other) { not is_cut[other] }
  }
}

// Whether `next` is the first support from a position on, or the grid's end if there's none.
spec fn is_next_support(is_cut: [Bool], from: Int, next: Int) -> Bool {
  from <= next <= cell_count
    and (next == cell_count or is_uncut_around(is_cut, next))
    and every skipped: Cell {
      if from <= skipped < next { not is_uncut_around(is_cut, skipped) }
    }
}

spec fn are_next_supports(is_cut: [Bool], next: [Int]) -> Bool {
  is_cut.size == cell_count
    and next.size == cell_count + 1
    and every from in 0..=cell_count { is_next_support(is_cut, from, next[from]) }
}

// These let a search cross a row of a hall in one step, which matters when every pillar is taken.
fn next_supports(is_cut: [Bool]) -> List<Int> {
  require is_cut.size == cell_count

  claim are_next_supports(is_cut, result)

  var next = List.filled(cell_count + 1, cell_count)
  for cell in reverse 0..cell_count {
    next[cell] = if is_support(is_cut, cell) { cell } else { next[cell + 1] }
  }

  next
}

// This is asked of the whole grid, so it doesn't make a list of the neighbors.
fn is_support(is_cut: [Bool], middle: Cell) -> Bool {
  require is_cut.size == cell_count

  claim result == is_uncut_around(is_cut, middle)

  stands_three_high(is_cut, middle)
    and (grid.column(middle) == 0 or stands_three_high(is_cut, middle - 1))
    and (grid.column(middle) == width - 1 or stands_three_high(is_cut, middle + 1))
}

// The rock beyond the edge always stands.
fn stands_three_high(is_cut: [Bool], cell: Cell) -> Bool {
  not is_cut[cell]
    and (cell < width or not is_cut[cell - width])
    and (cell >= cell_count - width or not is_cut[cell + width])
}

fn has_support(is_cut: [Bool], next: [Int], cell: Cell, span: Span) -> Bool {
  proved require are_next_supports(is_cut, next)

  claim result == any support: Cell { is_in_span(is_cut, support, cell, span) }

  prove every support: Cell {
    if is_in_span(is_cut, support, cell, span) { grid.are_near(cell, support, span) }
  } by {
    within_square(cell, support, span)
  }

  (x, y) = (grid.column(cell), grid.row(cell))
  (left, right) = (max(x - span, 0), min(x + span + 1, width))
  for row in max(y - span, 0)..min(y + span + 1, height) {
    invariant every passed: Cell {
      if passed < row * width { not is_in_span(is_cut, passed, cell, span) }
    }

    var support = next[row * width + left]
    while support < row * width + right {
      invariant 0 <= support <= cell_count
        and (support == cell_count or is_uncut_around(is_cut, support))
      invariant every passed: Cell {
        if passed < support { not is_in_span(is_cut, passed, cell, span) }
      }

      if distance_squared(cell, support) <= span * span { return true }
      support = next[support + 1]
    }
  }

  false
}

spec fn is_in_span(is_cut: [Bool], support: Cell, cell: Cell, span: Span) -> Bool {
  distance_squared(cell, support) <= span * span and is_uncut_around(is_cut, support)
}
