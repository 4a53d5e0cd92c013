// The proof that the miners use only the rock that they've exposed. It runs the world's own code on
// two beds, and compares them. The rule comes first, and the rest is lemmas.
part of world

// All that a visitor can do to a world.
pub type Act = hold(Lantern) | give(Order) | wait(seconds: F64)

// Take any visit to any bed. Change the geology, and all the rock that was still unexposed at its
// end. Then the same visit leaves the same mine, with every face in the same place and headed the
// same way. It also leaves the same spread, which the view follows, and ends at the same time.
pub proof fn hidden_rock_changes_nothing(
  folds: Geology,
  bed: Bed,
  other_folds: Geology,
  other_bed: Bed,
  visit: [Act],
) {
  spec world = World.sunk_in(folds, bed)
  spec twin = World.sunk_in(other_folds, other_bed)
  claim if world.after_visit(visit) is some(one)
      and twin.after_visit(visit) is some(other)
      and one.mine.survey.is_true_of(other_bed) {
    identical(one.mine.survey, other.mine.survey)
      and identical(one.crew, other.crew)
      and identical(one.foreman, other.foreman)
      and identical(one.spread, other.spread)
      and one.is_worked_out() == other.is_worked_out()
  }

  if world.after_visit(visit) is not none and twin.after_visit(visit) is not none {
    acts_keep_twins(world, twin, visit, visit.size)
  }
}

// A claim can't edit a world, so these three edit a copy. To a proof, each is none if it doesn't
// return.
pub fn World.after_visit(self, visit: [Act]) -> World? {
  var world = copy self
  for act in visit {
    match act {
      :hold(lantern) => world.lantern = lantern
      :give(order) => world.obey(order)
      :wait(seconds) => world.run(seconds)
    }
  }

  world
}

fn World.after_run(self, seconds: F64) -> World? {
  var world = copy self
  world.run(seconds)
  world
}

fn World.after_step(self, seconds: F32) -> World? {
  var world = copy self
  world.step(seconds)
  world
}

// Twins are worked in just the same way, until one exposes rock in which their beds differ.
spec fn are_twins(one: World, other: World) -> Bool {
  identical(one.lantern, other.lantern)
    and identical(one.unspent, other.unspent)
    and if one.mine.survey.is_true_of(other.mine.hidden_bed()) {
      identical(one.mine.survey, other.mine.survey)
        and identical(one.crew, other.crew)
        and identical(one.foreman, other.foreman)
        and identical(one.spread, other.spread)
    }
}

// Whether two later worlds are twins, and the second still has the bed that `twin` had.
spec fn stay_twins(twin: World, later: World?, later_twin: World?) -> Bool {
  if later is some(one) and later_twin is some(other) {
    are_twins(one, other) and other.mine.hidden_bed() == twin.mine.hidden_bed()
  }
}

proof fn acts_keep_twins(world: World, twin: World, visit: [Act], count: Int) {
  require are_twins(world, twin) and 0 <= count <= visit.size
  require World.after_visit.given(world, visit).reaches(count)
  require World.after_visit.given(twin, visit).reaches(count)

  claim stay_twins(
    twin,
    World.after_visit.given(world, visit).after(count).world,
    World.after_visit.given(twin, visit).after(count).world,
  )

  if count > 0 {
    acts_keep_twins(world, twin, visit, count - 1)
    if visit[count - 1] is :wait(seconds) {
      run_keeps_twins(
        World.after_visit.given(world, visit).after(count - 1).world,
        World.after_visit.given(twin, visit).after(count - 1).world,
        seconds,
      )
    }
  }
}

proof fn run_keeps_twins(world: World, twin: World, seconds: F64) {
  require are_twins(world, twin)

  claim stay_twins(twin, world.after_run(seconds), twin.after_run(seconds))

  if world.after_run(seconds) is not none and twin.after_run(seconds) is not none {
    steps_keep_twins(
      world,
      twin,
      seconds,
      min(World.run.given(world, seconds).passes(), World.run.given(twin, seconds).passes()),
    )
  }
}

proof fn steps_keep_twins(world: World, twin: World, seconds: F64, count: Int) {
  require are_twins(world, twin) and count >= 0
  require World.run.given(world, seconds).reaches(count)
  require World.run.given(twin, seconds).reaches(count)

  claim stay_twins(
    twin,
    World.run.given(world, seconds).after(count).self,
    World.run.given(twin, seconds).after(count).self,
  )

  if count > 0 {
    steps_keep_twins(world, twin, seconds, count - 1)
    step_keeps_twins(
      World.run.given(world, seconds).after(count - 1).self,
      World.run.given(twin, seconds).after(count - 1).self,
      F32(step_seconds),
    )
  }
}

proof fn step_keeps_twins(world: World, twin: World, seconds: F32) {
  require are_twins(world, twin)

  claim stay_twins(twin, world.after_step(seconds), twin.after_step(seconds))

  if world.after_step(seconds) is some(one)
      and twin.after_step(seconds) is some(other)
      and one.mine.survey.is_true_of(twin.mine.hidden_bed()) {
    unfold World.step

    // The beds agreed before the step too, so both crews chose the same cuts.
    prove world.mine.survey.is_true_of(twin.mine.hidden_bed())
    cuts = world.next_cuts(seconds)

    // Those cuts are all that the step did to either mine.
    prove one.mine == world.mine.after_advance(cuts)
    prove other.mine == twin.mine.after_advance(cuts)
    mine.advance_keeps_twins(world.mine, twin.mine, cuts)
  }
}

fn World.next_cuts(self, seconds: F32) -> List<Cell> {
  var choosing = copy @crew
  choosing.choose_cuts(@mine.survey, @lantern, seconds)
}
