// A mine at work. This joins the rules, the miners and the chart, and needs no GPU.
import random
import shading { Vec2 }
import ./geology { Geology }
import ./haulage { Haulage }
import ./inspection { Finding, inspect }
import ./miners/crew { Crew }
import ./miners/foreman { Foreman }
import ./miners/lantern { Lantern }
import ./order { Order }
import ./picture/chart { Chart }
import ./places
import ./rules/grid { Cell }
import ./rules/mine { Bed, Mine, tonnes_of }
import ./rules/roof { is_in_reach }
import ./rules/survey { Survey, is_walled_in }

part world_twins

const step_seconds = 1.0 / 30.0

// The page gives the miners this many seconds at the start, so that there's something to see at
// once.
pub const head_start = 58.0

// This seeds the miners' random choices. It's the same in every bed, so it tells them nothing.
const luck = 12

pub const refusal_seconds: F32 = 2

// The first cut of a pillar to be refused, which the picture marks for a moment.
pub data Refusal { at: Vec2, span: F32, age: F32 = 0 }

pub fn Refusal.radius(self) -> F32 { @span * (1 - (1 - @age / refusal_seconds).powi(3)) }

// `spread` is how far the mine reaches from its shaft, across and down. The survey only changes
// when `cuts_tried` does. `unspent` is time that has passed, but wasn't enough for a step.
pub type World {
  geology: Geology,
  pub readonly mine: Mine,
  pub readonly crew: Crew,
  foreman: Foreman = Foreman(),
  pub readonly haulage: Haulage,
  pub readonly chart: Chart,
  pub readonly spread: Vec2 = Vec2.zero(),
  pub readonly cuts_tried: Int = 0,
  pub lantern: Lantern = Lantern {},
  pub readonly refusals: List<Refusal> = [],
  refused: Int = 0,
  unspent: F64 = 0,
}
  // The ledger counts each required cell once.
  claim @refused == @mine.survey.required_count()
  // The carts know just the floor that's been cut, and are loaded with just the salt that's hauled.
  claim every cell: Cell { @haulage.has_floor(cell) == @mine.survey.is_open(cell) }
  claim @haulage.has_rest_of(@mine.hauled)
  // The picture is drawn from the chart, which is never out of date in any cell.
  claim every cell: Cell { @chart.shows(@mine.survey, cell) }
  // Any unseen rock that it lights is inside a pillar.
  claim is_walled_in(@mine.survey, @chart.insides)

pub fn World.new(seed: u32) -> World {
  // The seed decides the rock and nothing else, so world_twins.stet covers all that it changes.
  claim identical(result, World.sunk_in(Geology(seed), Geology(seed).bed()))

  folds = Geology(seed)
  World.sunk_in(folds, folds.bed())
}

fn World.sunk_in(folds: Geology, take bed: Bed) -> World {
  sunk = Mine(bed, places.cell_under(places.middle))
  World {
    geology: folds,
    crew: Crew(sunk.survey, sunk.shaft, random.new(luck)),
    haulage: Haulage(sunk.shaft),
    mine: sunk,
    chart: Chart(),
  }
}

pub fn World.obey(edit self, order: Order) {
  // A visitor who only taps a floor or a pillar sets nobody to work.
  claim if order is :stake(point) | :press(point) | :strike(point)
      and @mine.survey.is_floor_or_pillar(places.cell_under(point)) {
    @crew.faces.size == old @crew.faces.size
  }

  @foreman.obey(edit @crew, @mine.survey, order)
}

// The steps are all the same length, so a bed is mined the same way on any screen and at any pace.
pub fn World.run(edit self, seconds: F64) {
  // A trial catches up only when this count has grown, so it must miss no change.
  claim @cuts_tried >= old @cuts_tried
  claim if @cuts_tried == old @cuts_tried { @mine.survey.is_same_as(old @mine.survey) }

  @unspent += seconds
  while @unspent >= step_seconds {
    @step(F32(step_seconds))
    @unspent -= step_seconds
  }
}

fn World.step(edit self, seconds: F32) {
  cuts = @crew.choose_cuts(@mine.survey, @lantern, seconds)
  @make_cuts(cuts)
  @spread = spread_over(@spread, cuts)
  @cuts_tried += cuts.size
  @crew.begin_halls(@mine.survey)
  @haulage.step(seconds)
  age_refusals(edit @refusals, seconds)
}

fn spread_over(spread: Vec2, cuts: [Cell]) -> Vec2 {
  var wider = spread
  for cell in cuts {
    wider = wider.max((places.center_of(cell) - places.middle).abs())
  }

  wider
}

fn age_refusals(edit refusals: List<Refusal>, seconds: F32) {
  for edit refusal in refusals { refusal.age += seconds }
  refusals.retain(refusal => refusal.age < refusal_seconds)
}

fn World.make_cuts(edit self, cuts: [Cell]) {
  claim @mine == (old @mine).after_advance(cuts)
  claim @mine.survey.has_seen_all_of(old @mine.survey)

  outcomes = @mine.advance(cuts)
  for at, cell in cuts {
    invariant @refused == old @refused + outcomes[..at].count(outcome => outcome is :refused)
    invariant @haulage.has_rest_of(old @mine.hauled + outcomes[..at].sum(tonnes_of))
    invariant every floor: Cell {
      was_cut = any k in 0..at { cuts[k] == floor and outcomes[k] is :cut(_) }
      @haulage.has_floor(floor) == ((old @haulage).has_floor(floor) or was_cut)
    }

    invariant every stale: Cell {
      @chart.shows(@mine.survey, stale)
        or any k in at..cuts.size { outcomes[k] is not :missed and is_in_reach(cuts[k], stale) }
    }

    match outcomes[at] {
      :cut(tonnes) => @haulage.add_floor(cell, tonnes)
      :refused => {
        @refused += 1
        @chart.fill_pillars_behind(@mine.survey, cell)
        if first_refusal(@mine.survey, cell) is some(refusal) { @refusals.push(refusal) }
      }
      :missed => continue
    }

    @chart.update_around(@mine.survey, cell)
  }
}

// This is none if some other cell of the same pillar is marked too.
fn first_refusal(survey: Survey, cell: Cell) -> Refusal? {
  if grid.around(cell, 2).count(near => survey.required[near]) != 1 { return none }
  Refusal { at: places.center_of(cell), span: F32(try survey.seen[cell]?.span) }
}

// package.stet lets only the picture ask for this.
pub fn World.hidden_geology(self) -> Geology { @geology }

pub fn World.is_worked_out(self) -> Bool { @crew.faces.is_empty() }

// What's under the lantern, if it's lit and over the bed.
pub fn World.finding(self) -> Finding? {
  spec at = @lantern.at
  spec is_over_bed = 0 <= at.x < F32(grid.width) and 0 <= at.y < F32(grid.height)

  claim (result is not none) == (@lantern.is_lit and is_over_bed)
  claim if result is some(found) {
    identical(found, inspect(@mine.survey, places.cell_under(at)))
  }

  if not @lantern.is_lit or not places.is_on_grid(@lantern.at) { return none }
  inspect(@mine.survey, places.cell_under(@lantern.at))
}

pub type Figures { pub faces: Int, pub refused: Int, pub hauled: Int, in_ground: Int }

// This counts hidden rock, so package.stet lets only the ledger ask for it.
pub fn Figures.tonnes_in_ground(self) -> Int { @in_ground }

pub fn World.figures(self) -> Figures {
  Figures {
    faces: @crew.faces.size,
    refused: @refused,
    hauled: @mine.hauled,
    in_ground: @mine.tonnes_in_ground(),
  }
}
