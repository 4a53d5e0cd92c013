// What the exhibit does when a mine is worked out: it shows the plan, and then moves on to a new
// bed if nobody is there.

const seconds_to_linger = 45.0

pub type Cue = show_plan | next_bed

pub type Ending { has_shown_plan: Bool = false, idle_seconds: F64 = 0 }

pub fn Ending.new() -> Ending { Ending {} }

// The next visitor is shown the plan too: at once if the mine is worked out, or else when it is.
pub fn Ending.make_ready(edit self) { @has_shown_plan = false }

pub fn Ending.step(edit self, seconds: F64, is_worked_out: Bool, is_attended: Bool) -> Cue? {
  @idle_seconds = if is_worked_out and not is_attended { @idle_seconds + seconds } else { 0 }
  if is_worked_out and not replace(edit @has_shown_plan, true) { return :show_plan }
  if @idle_seconds > seconds_to_linger { :next_bed } else { none }
}

test "the plan is shown once, and stays for as long as someone is there" {
  var ending = Ending()
  expect ending.step(100, is_worked_out: false, is_attended: false) is none
  expect ending.step(1, is_worked_out: true, is_attended: false) == :show_plan
  expect ending.step(100, is_worked_out: true, is_attended: true) is none
  expect ending.step(44.5, is_worked_out: true, is_attended: false) is none
  expect ending.step(1, is_worked_out: true, is_attended: false) == :next_bed
}

test "the plan is shown again for the next visitor, and the wait for a new bed goes on" {
  var ending = Ending()
  expect ending.step(30, is_worked_out: true, is_attended: false) == :show_plan
  ending.make_ready()
  expect ending.step(1, is_worked_out: true, is_attended: false) == :show_plan
  expect ending.step(13.5, is_worked_out: true, is_attended: false) is none
  expect ending.step(1, is_worked_out: true, is_attended: false) == :next_bed
}
