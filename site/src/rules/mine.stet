// The hidden bed, and what has been done to it. Other modules can only change a Mine by asking it
// for cuts, so its rules hold whatever the miners try.
import ./grid { Cell, around, cell_count, touches }
import ./roof { Roof, holds, is_in_reach, is_needed }
import ./survey { Rock, Survey, Tonnes, is_walled_in }

part mine_twins

pub type Bed = List<Rock> where it.size == cell_count

// `hauled` and `in_ground` are tonnes of salt.
pub type Mine {
  bed: Bed,
  pub readonly shaft: Cell,
  pub readonly survey: Survey,
  pub readonly hauled: Int,
  in_ground: Int,
}
  // No roof is farther from support than the bed's own rock allows in that place.
  claim every cell: Cell {
    if @survey.roof.bays[cell] is some(bay) {
      bay.span == @bed[cell].span and holds(@survey.roof.bays, bay.support, cell, @bed[cell].span)
    }
  }
  // No salt is made or lost, and what's said to be in the ground is really there.
  claim @hauled + @in_ground == @bed.sum(rock => rock.salt)
  claim @in_ground == standing_salt(@bed, @survey.roof, cell_count)
  // The miners have seen just the rock that they've exposed, and have seen it as it is.
  claim every cell: Cell {
    @survey.seen[cell]
      == if is_exposed(@survey.roof, @shaft, cell) { some(@bed[cell]) } else { none }
  }
  // Whatever is marked as required still stands, and some roof would fall without it.
  claim every cell: Cell {
    if @survey.required[cell] {
      not @survey.is_open(cell) and is_needed(@survey.roof.bays, cell, @bed[cell].span)
    }
  }

// The salt in those of the first `count` cells that haven't been cut.
spec fn standing_salt(bed: Bed, roof: Roof, count: Int) -> Int {
  if count <= 0 or count > cell_count { return 0 }
  standing_salt(bed, roof, count - 1)
    + (if roof.is_open(count - 1) { 0 } else { bed[count - 1].salt })
}

spec fn is_exposed(roof: Roof, shaft: Cell, cell: Cell) -> Bool {
  cell == shaft or any other: Cell { roof.is_open(other) and touches(other, cell) }
}

// The shaft has just reached the bed, so one cell of it can be seen.
pub fn Mine.new(take bed: Bed, shaft: Cell) -> Mine {
  claim result.bed == bed and result.shaft == shaft and result.hauled == 0

  var seen: List<Rock?> = List.filled(cell_count, none)
  seen[shaft] = bed[shaft]
  survey = Survey { seen, required: List.filled(cell_count, false), roof: Roof() }
  in_ground = bed.sum(rock => rock.salt)
  Mine { bed, shaft, survey, hauled: 0, in_ground }
}

// This counts hidden rock, so it isn't a field that anyone with a World could read.
pub fn Mine.tonnes_in_ground(self) -> Int { @in_ground }

// What came of asking for a cut. It's `missed` if there was no wall there to work.
pub type Outcome = cut(Tonnes) | refused | missed

// What should come of asking for one cut.
spec fn due_outcome(mine: Mine, cell: Cell) -> Outcome {
  if not mine.survey.is_workable(cell) {
    :missed
  } else if is_needed(mine.survey.roof.bays, cell, mine.bed[cell].span) {
    :refused
  } else {
    :cut(mine.bed[cell].salt)
  }
}

// Whether these outcomes are all that happened between two states of a mine: just the cells that
// were reported as cut have been opened, and just those that were refused have been marked.
spec fn is_full_report(before: Mine, after: Mine, cuts: [Cell], outcomes: [Outcome]) -> Bool {
  after.bed == before.bed
    and after.shaft == before.shaft
    and outcomes.size <= cuts.size
    and every cell: Cell {
      was_cut = any k in 0..outcomes.size { cuts[k] == cell and outcomes[k] is :cut(_) }
      was_refused = any k in 0..outcomes.size { cuts[k] == cell and outcomes[k] is :refused }
      after.survey.is_open(cell) == (before.survey.is_open(cell) or was_cut)
        and after.survey.required[cell] == (before.survey.required[cell] or was_refused)
    }
}

// Whether an outcome is the one that was due, in the mine that the `earlier` ones had left.
spec fn was_due(before: Mine, cuts: [Cell], earlier: [Outcome], outcome: Outcome) -> Bool {
  earlier.size < cuts.size and any then: Mine {
    is_full_report(before, then, cuts, earlier) and outcome == due_outcome(then, cuts[earlier.size])
  }
}

pub spec fn tonnes_of(outcome: Outcome) -> Int {
  if outcome is :cut(tonnes) { tonnes } else { 0 }
}

// Makes the cuts that the faces have chosen together. Two cuts may each be safe alone and not both,
// so each is checked against the roof that the ones before it have left.
pub fn Mine.advance(edit self, cuts: [Cell]) -> List<Outcome> {
  claim result.size == cuts.size
  claim @bed == old @bed and @hauled + @in_ground == old @hauled + old @in_ground

  // Each outcome is the right one at its turn, and together they tell all that changed.
  claim every k in 0..result.size { was_due(old self, cuts, result[..k], result[k]) }
  claim is_full_report(old self, self, cuts, result)

  // No tonne and no refusal is reported twice, even if several faces ask for one cell.
  claim @hauled == old @hauled + result.sum(tonnes_of)
  claim @survey.required_count()
    == (old @survey).required_count() + result.count(outcome => outcome is :refused)

  // The survey forgets no rock, and only changes near a wall that was tried.
  claim @survey.has_seen_all_of(old @survey)
  claim every cell: Cell {
    @survey.is_same_at(old @survey, cell)
      or any k in 0..cuts.size { result[k] is not :missed and is_in_reach(cuts[k], cell) }
  }

  // The inside of a pillar is never broken into.
  claim every patch: Set<Cell> {
    if is_walled_in(old @survey, patch) { is_walled_in(@survey, patch) }
  }

  // No wall that was asked for is passed over.
  claim every cell in cuts {
    if (old @survey).is_workable(cell) { @survey.is_open(cell) or @survey.required[cell] }
  }

  var outcomes = List<Outcome>()
  for at, cell in cuts {
    invariant outcomes.size == at and is_full_report(old self, self, cuts, outcomes)
    invariant every wall: Cell {
      if (old @survey).is_workable(wall) {
        @survey.seen[wall] is not none and not (cuts[..at].has(wall) and @survey.is_workable(wall))
      }
    }

    outcomes.push(@cut(cell))
  }

  outcomes
}

fn Mine.cut(edit self, cell: Cell) -> Outcome {
  claim result == due_outcome(old self, cell)
  claim @bed == old @bed and @shaft == old @shaft
  claim @hauled == old @hauled + tonnes_of(result)
  claim @survey.required_count()
    == (old @survey).required_count() + (if result is :refused { 1 } else { 0 })
  claim every other: Cell {
    @survey.is_open(other)
      == ((old @survey).is_open(other) or (other == cell and result is :cut(_)))
  }

  claim every other: Cell {
    @survey.required[other]
      == ((old @survey).required[other] or (other == cell and result is :refused))
  }

  claim @survey.has_seen_all_of(old @survey)
  claim every other: Cell {
    @survey.is_same_at(old @survey, other) or (result is not :missed and is_in_reach(cell, other))
  }

  claim every patch: Set<Cell> {
    if is_walled_in(old @survey, patch) { is_walled_in(@survey, patch) }
  }

  if not @survey.is_workable(cell) { return :missed }
  rock = @bed[cell]
  if not @survey.roof.open(cell, rock.span) {
    @survey.required[cell] = true
    return :refused
  }

  @in_ground -= rock.salt
  @hauled += rock.salt
  proof one_cell_less(@bed, old @survey.roof, @survey.roof, cell, cell_count)
  prove every pillar: Cell {
    if @survey.required[pillar] { is_needed(@survey.roof.bays, pillar, @bed[pillar].span) }
  } by {
    roof.stays_needed(old @survey.roof, @survey.roof, pillar, @bed[pillar].span)
  }

  expose_around(edit @survey.seen, @bed, cell)
  :cut(rock.salt)
}

fn expose_around(edit seen: [Rock?], bed: Bed, center: Cell) {
  require seen.size == cell_count

  claim every cell: Cell {
    seen[cell] == if touches(center, cell) { some(bed[cell]) } else { (old seen)[cell] }
  }

  walls = around(center, 1)
  for at, wall in walls {
    invariant every cell: Cell {
      seen[cell] == if walls[..at].has(cell) { some(bed[cell]) } else { (old seen)[cell] }
    }

    seen[wall] = bed[wall]
  }
}

proof fn one_cell_less(bed: Bed, before: Roof, after: Roof, cut: Cell, count: Int) {
  require 0 <= count <= cell_count and not before.is_open(cut)
  require every cell: Cell { after.is_open(cell) == (before.is_open(cell) or cell == cut) }

  claim standing_salt(bed, after, count)
    == standing_salt(bed, before, count) - (if cut < count { bed[cut].salt } else { 0 })

  if count > 0 { one_cell_less(bed, before, after, cut, count - 1) }
}
