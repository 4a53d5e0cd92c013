// The visitor's trial, and all that keeps it in step with the orders, the mine and the picture.
part of app

// `is_changed` is true while the cave-in is behind the trial.
type WhatIf {
  trial: Trial = Trial(),
  press: Press = Press(),
  lag: Lag = Lag(),
  cave_in: CaveIn = CaveIn(),
  is_changed: Bool = false,
}

// An order is about the mine as the visitor saw it, so call this before the miners go on.
fn WhatIf.obey(edit self, survey: Survey, orders: [Order]) {
  for order in orders {
    wish = @press.follow(survey, order) else continue
    (@trial, @is_changed) = (@trial.after(survey, wish), true)
  }
}

// Call this once the miners have done their work for the frame.
fn WhatIf.keep_up(edit self, world: World, time: F64, seconds: F64) {
  if @lag.is_due(world.cuts_tried, seconds) {
    (@trial, @is_changed) = (@trial.caught_up(world.mine.survey), true)
  }

  if replace(edit @is_changed, false) { @cave_in.follow(@trial, F32(time)) }
}
