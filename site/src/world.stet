// A mine at work. This joins the rules, the miners and the chart, and needs no GPU.
import shading { Vec2 }
import ./geology { Geology }
import ./haulage { Haulage }
import ./inspection { Finding, inspect }
import ./miners/crew { Crew }
import ./miners/lantern { Lantern }
import ./picture/chart { Chart }
import ./places
import ./rules/grid { Cell }
import ./rules/mine { Mine, Outcome }

const step_seconds = 1.0 / 30.0

pub const refusal_seconds: F32 = 2

// The first cut of a pillar to be refused, which the picture marks for a moment.
pub data Refusal { at: Vec2, span: F32, age: F32 = 0 }

pub fn Refusal.radius(self) -> F32 { @span * (1 - (1 - @age / refusal_seconds).powi(3)) }

// `spread` is how far the mine reaches from its shaft, across and down. `unspent` is time that has
// passed, but wasn't enough for a step.
pub type World {
  pub readonly geology: Geology,
  pub readonly mine: Mine,
  pub readonly crew: Crew,
  pub readonly haulage: Haulage,
  pub readonly chart: Chart,
  pub readonly spread: Vec2 = Vec2.zero(),
  pub lantern: Lantern = Lantern {},
  pub readonly refusals: List<Refusal> = [],
  refused: Int = 0,
  unspent: F64 = 0,
}

pub fn World.new(seed: u32) -> World {
  folds = Geology(seed)
  sunk = Mine(folds.bed(), places.cell_under(places.middle))
  World {
    geology: folds,
    crew: Crew(sunk.survey, sunk.shaft, seed),
    haulage: Haulage(sunk.shaft),
    mine: sunk,
    chart: Chart(),
  }
}

pub fn World.set_stake(edit self, point: Vec2) { @crew.set_stake(@mine.survey, point) }

// The steps are all the same length, so a bed is mined the same way on any screen and at any pace.
pub fn World.run(edit self, seconds: F64) {
  @unspent += seconds
  while @unspent >= step_seconds {
    @step(F32(step_seconds))
    @unspent -= step_seconds
  }
}

fn World.step(edit self, seconds: F32) {
  cuts = @crew.choose_cuts(@mine.survey, @lantern, seconds)
  outcomes = @mine.advance(cuts)
  @crew.begin_halls(@mine.survey)
  for k, cell in cuts { @record(cell, outcomes[k]) }
  @haulage.step(seconds)
  for edit refusal in @refusals { refusal.age += seconds }
  @refusals.retain(refusal => refusal.age < refusal_seconds)
}

fn World.record(edit self, cell: Cell, outcome: Outcome) {
  match outcome {
    :cut(tonnes) => @haulage.add_floor(cell, tonnes)
    :refused => @record_refusal(cell)
    :missed => return
  }

  @chart.update_around(@mine.survey, cell)
  @spread = @spread.max((places.center_of(cell) - places.middle).abs())
}

fn World.record_refusal(edit self, cell: Cell) {
  @refused += 1
  is_first = grid.around(cell, 2).count(near => @mine.survey.required[near]) == 1
  if is_first and @mine.survey.seen[cell] is some(rock) {
    @refusals.push(Refusal { at: places.center_of(cell), span: F32(rock.span) })
  }
}

pub fn World.is_worked_out(self) -> Bool { @crew.faces.is_empty() }

// What's under the lantern, if it's lit.
pub fn World.finding(self) -> Finding? {
  if @lantern.is_lit { inspect(@mine.survey, places.cell_under(@lantern.at)) } else { none }
}

pub data Figures { faces: Int, refused: Int, hauled: Int, in_ground: Int }

pub fn World.figures(self) -> Figures {
  Figures {
    faces: @crew.faces.size,
    refused: @refused,
    hauled: @mine.hauled,
    in_ground: @mine.in_ground,
  }
}
