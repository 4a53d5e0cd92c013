// The proof that a round of cuts tells the miners nothing about the rock that it leaves unexposed.
part of mine

// Whether two mines look the same to their miners. Their hidden rock may differ in any way.
pub spec fn Mine.looks_like(self, twin: Mine) -> Bool { identical(@survey, twin.survey) }

// Whether this mine's bed has the same rock wherever the survey has seen any.
pub spec fn Mine.fits(self, survey: Survey) -> Bool {
  every cell: Cell { survey.seen[cell] is none or survey.seen[cell] == @bed[cell] }
}

pub fn Mine.advanced(self, cuts: [Cell]) -> Mine? {
  var later = copy self
  _ = later.advance(cuts)
  later
}

pub proof fn advance_alike(mine: Mine, twin: Mine, cuts: [Cell]) {
  require mine.looks_like(twin)

  claim if mine.advanced(cuts) is some(one)
      and twin.advanced(cuts) is some(other)
      and twin.fits(one.survey) {
    one.looks_like(other)
  }

  if mine.advanced(cuts) is not none and twin.advanced(cuts) is not none {
    cuts_alike(mine, twin, cuts, cuts.size)
  }
}

proof fn cuts_alike(mine: Mine, twin: Mine, cuts: [Cell], count: Int) {
  require mine.looks_like(twin) and 0 <= count <= cuts.size
  require Mine.advance.given(mine, cuts).reaches(count)
    and Mine.advance.given(twin, cuts).reaches(count)

  spec one = Mine.advance.given(mine, cuts).after(count).self
  spec other = Mine.advance.given(twin, cuts).after(count).self
  claim other.bed == twin.bed
  claim if twin.fits(one.survey) { one.looks_like(other) }

  if count > 0 {
    cuts_alike(mine, twin, cuts, count - 1)
    cut_alike(
      Mine.advance.given(mine, cuts).after(count - 1).self,
      Mine.advance.given(twin, cuts).after(count - 1).self,
      cuts[count - 1],
    )
  }
}

fn Mine.after_cut(self, cell: Cell) -> Mine? {
  var later = copy self
  _ = later.cut(cell)
  later
}

proof fn cut_alike(mine: Mine, twin: Mine, cell: Cell) {
  claim if mine.looks_like(twin)
      and mine.after_cut(cell) is some(one)
      and twin.after_cut(cell) is some(other)
      and twin.fits(one.survey) {
    one.looks_like(other)
  }

  if mine.looks_like(twin)
      and mine.after_cut(cell) is some(one)
      and twin.after_cut(cell) is some(other)
      and twin.fits(one.survey) {
    prove if mine.survey.is_workable(cell) { mine.bed[cell] == twin.bed[cell] }
    prove one.survey.roof == other.survey.roof
    prove one.survey.required == other.survey.required
    prove every near: Cell { one.survey.seen[near] == other.survey.seen[near] }
    prove one.survey.seen == other.survey.seen
  }
}
