// Pillars that the visitor has taken away in imagination, and what would come of it. This code is
// given only the survey, and can only read it.
import shading { Vec2 }
import ./inspection { Finding }
import ./order { Order }
import ./pillars { aim, are_one_pillar, is_pillar_cell, pillar_at }
import ./places
import ./rules/fall { falling_roof, would_fall }
import ./rules/grid { Cell, cell_count, cell_meters }
import ./rules/survey { Survey }

// What a visitor's orders come to, for a trial.
pub type Wish = toggle(clicked: Cell) | take_all | put_back

// A press isn't known to be a click until it ends, and by then it may have slipped, or its cell may
// have been cut. So its pillar is chosen as it goes down, and `chosen` is a cell of that.
pub type Press { chosen: Cell? = none }

pub fn Press.new() -> Press { Press {} }

// Returns the wish that an order comes to, if any.
pub fn Press.follow(edit self, survey: Survey, order: Order) -> Wish? {
  claim match order {
    :press(point) => @chosen
      == if places.is_on_grid(point) { aim(survey, places.cell_under(point)) } else { none }
    :click => @chosen is none
    else => @chosen == old @chosen
  }

  claim match order {
    :click if old @chosen is some(cell) => result == Wish.toggle(cell)
    :toggle(point) if places.is_on_grid(point) => result == Wish.toggle(places.cell_under(point))
    :take_all => result == Wish.take_all
    :put_back => result == Wish.put_back
    else => result is none
  }

  // A press that can bring a chamber chooses no pillar.
  claim if order is :press(point) and not survey.is_floor_or_pillar(places.cell_under(point)) {
    @chosen is none
  }

  match order {
    :press(point) => {
      @chosen = if cell_on_bed(point) is some(cell) { aim(survey, cell) } else { none }
      none
    }
    :click => Wish.toggle(try @chosen.take())
    :toggle(point) => Wish.toggle(try cell_on_bed(point))
    :take_all => Wish.take_all
    :put_back => Wish.put_back
    :stake(_) | :strike(_) => none
  }
}

// A stake beyond the bed counts as on its nearest cell, but nothing is taken from there.
fn cell_on_bed(point: Vec2) -> Cell? {
  if places.is_on_grid(point) { places.cell_under(point) } else { none }
}

// `handles` has one cell of each taken pillar, by which it's found again as it grows.
pub type Trial {
  pub readonly handles: List<Cell> = [],
  pub readonly taken: Set<Cell> = Set(),
  pub readonly falling: Set<Cell> = Set(),
  pub readonly tonnes: Int = 0,
}

pub fn Trial.new() -> Trial { Trial {} }

// Whether a cell is in the same pillar as any of these.
spec fn is_joined_to(survey: Survey, handles: [Cell], cell: Cell) -> Bool {
  any handle in handles { are_one_pillar(survey, handle, cell) }
}

spec fn has_one_handle_each(survey: Survey, handles: [Cell]) -> Bool {
  every later in 0..handles.size {
    is_pillar_cell(survey, handles[later])
      and every earlier in 0..later { not are_one_pillar(survey, handles[earlier], handles[later]) }
  }
}

// Whether it has whole pillars and counts each once, with just their salt and just their fall.
pub spec fn Trial.is_true_of(self, survey: Survey) -> Bool {
  has_one_handle_each(survey, @handles)
    and @tonnes == @taken.keys().sum(cell => survey.seen[cell]?.salt else 0)
    and every cell: Cell {
      @taken.has(cell) == is_joined_to(survey, @handles, cell)
        and @falling.has(cell) == would_fall(survey, @taken, cell)
    }
}

// Takes the pillars that have any of these cells.
fn Trial.of(survey: Survey, chosen: [Cell]) -> Trial {
  claim result.is_true_of(survey)
  claim every cell: Cell { result.taken.has(cell) == is_joined_to(survey, chosen, cell) }

  var handles = List<Cell>(), taken = Set<Cell>()
  for at, start in chosen {
    invariant has_one_handle_each(survey, handles)
    invariant every cell: Cell { taken.has(cell) == is_joined_to(survey, handles, cell) }
    invariant every cell: Cell { taken.has(cell) == is_joined_to(survey, chosen[..at], cell) }

    if taken.has(start) { continue }
    taken.add_all(pillar_at(survey, start))
    if taken.has(start) { handles.push(start) }
  }

  Trial {
    handles,
    falling: if taken.is_empty() { Set() } else { falling_roof(survey, taken) },
    tonnes: taken.keys().sum(cell => survey.seen[cell]?.salt else 0),
    taken,
  }
}

// The same trial in a later survey. A taken pillar has whatever has joined it, and no more is
// taken.
pub fn Trial.caught_up(self, survey: Survey) -> Trial {
  claim result.is_true_of(survey)
  claim every cell: Cell {
    result.taken.has(cell) == is_joined_to(survey, @handles, cell)
  }

  Trial.of(survey, @handles)
}

// The survey may be later than the trial, so this catches up too.
pub fn Trial.after(self, survey: Survey, wish: Wish) -> Trial {
  claim result.is_true_of(survey)
  claim every cell: Cell {
    result.taken.has(cell) == match wish {
      :toggle(clicked) => is_joined_to(survey, @handles, cell)
        != (aim(survey, clicked) is some(chosen) and are_one_pillar(survey, chosen, cell))
      :take_all => any wall: Cell { survey.required[wall] and are_one_pillar(survey, wall, cell) }
      :put_back => false
    }
  }

  match wish {
    :toggle(clicked) => Trial.of(survey, toggled(survey, @handles, aim(survey, clicked)))
    :take_all => Trial.of(survey, required_cells(survey))
    :put_back => Trial()
  }
}

fn toggled(survey: Survey, handles: [Cell], aimed: Cell?) -> List<Cell> {
  claim every cell: Cell {
    is_joined_to(survey, result, cell)
      == (is_joined_to(survey, handles, cell)
        != (aimed is some(chosen) and are_one_pillar(survey, chosen, cell)))
  }

  chosen = aimed else return handles
  pillar = pillar_at(survey, chosen)
  if handles.any(handle => pillar.has(handle)) {
    handles.filter(handle => not pillar.has(handle))
  } else {
    handles + [chosen]
  }
}

fn required_cells(survey: Survey) -> List<Cell> {
  claim every cell: Cell { result.has(cell) == survey.required[cell] }

  var cells = List<Cell>()
  for cell in 0..cell_count {
    if survey.required[cell] { cells.push(cell) }
  }

  cells
}

pub fn Trial.words(self) -> Text {
  if @handles.is_empty() {
    return "What if a pillar were taken away? Click one to find out."
  }

  area = @falling.size * cell_meters * cell_meters
  "Without {@handles.size.with_noun("pillar", "pillars")}, you'd win at least "
    + "{@tonnes.with_commas()} t of salt, and {area.with_commas()} m² of roof would fall."
}

// The caption for what the lantern has found in a cell of the real mine.
pub fn Trial.caption(self, finding: Finding, cell: Cell) -> Text {
  match finding {
    :pillar if @taken.has(cell) => "This pillar is only imagined away. Click to put it back."
    :roof(_, _, _) if @falling.has(cell) => "{finding.caption()} In your trial, it would fall."
    else => finding.caption()
  }
}
