// The proof that a round of cuts tells the miners nothing about the rock that it leaves unexposed.
part of mine

pub proof fn advance_keeps_twins(mine: Mine, twin: Mine, cuts: [Cell]) {
  require mine.has_twin(twin)

  claim stay_twins(mine.after_advance(cuts), twin.after_advance(cuts))

  if mine.after_advance(cuts) is not none and twin.after_advance(cuts) is not none {
    cuts_keep_twins(mine, twin, cuts, cuts.size)
  }
}

// Twins have the same survey, until the first has exposed rock in which their beds differ.
pub spec fn Mine.has_twin(self, twin: Mine) -> Bool {
  if @survey.is_true_of(twin.bed) { identical(@survey, twin.survey) }
}

// Only claims can call this, so the bed stays private to all code that runs.
pub spec fn Mine.hidden_bed(self) -> Bed { @bed }

// A claim can't edit a mine, so these two edit a copy. To a proof, each is none if it doesn't
// return.
pub fn Mine.after_advance(self, cuts: [Cell]) -> Mine? {
  var later = copy self
  _ = later.advance(cuts)
  later
}

fn Mine.after_cut(self, cell: Cell) -> Mine? {
  var later = copy self
  _ = later.cut(cell)
  later
}

spec fn stay_twins(mine: Mine?, twin: Mine?) -> Bool {
  if mine is some(one) and twin is some(other) { one.has_twin(other) }
}

proof fn cuts_keep_twins(mine: Mine, twin: Mine, cuts: [Cell], count: Int) {
  require mine.has_twin(twin) and 0 <= count <= cuts.size
  require Mine.advance.given(mine, cuts).reaches(count)
  require Mine.advance.given(twin, cuts).reaches(count)

  spec one = Mine.advance.given(mine, cuts).after(count).self
  spec other = Mine.advance.given(twin, cuts).after(count).self
  claim one.has_twin(other)

  if count > 0 {
    cuts_keep_twins(mine, twin, cuts, count - 1)
    cut_keeps_twins(
      Mine.advance.given(mine, cuts).after(count - 1).self,
      Mine.advance.given(twin, cuts).after(count - 1).self,
      cuts[count - 1],
    )
  }
}

proof fn cut_keeps_twins(mine: Mine, twin: Mine, cell: Cell) {
  require mine.has_twin(twin)

  claim stay_twins(mine.after_cut(cell), twin.after_cut(cell))

  if mine.after_cut(cell) is some(one)
      and twin.after_cut(cell) is some(other)
      and one.survey.is_true_of(twin.bed) {
    prove mine.survey.is_true_of(twin.bed)
    prove if mine.survey.is_workable(cell) { mine.bed[cell] == twin.bed[cell] }

    // So each part of the two surveys changes in the same way.
    prove one.survey.roof == other.survey.roof
    prove one.survey.required == other.survey.required
    prove every near: Cell { one.survey.seen[near] == other.survey.seen[near] }
  }
}
