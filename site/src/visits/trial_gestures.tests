// Which of the visitor's gestures take a pillar, and which pillar they take.
import random
import shading { Vec2, vec2 }
import test_tabs { BrowserTab, css, wait }
import ../helpers/bed_12 {
  both_trial, expect_untouched_ledger, finish_bed_12, no_trial, small_trial, tall_trial,
}
import ../helpers/cells { center }
import ../helpers/ground { ground_in }
import ../helpers/pointer {
  button_down, click, drag, expect_ground, ground_at, hold, pinch, point_at, press_key_at, swipe,
  tap,
}
import ../helpers/tabs { caption, figure, make_window_taller, trial_words, wait_for_miners }
import ../helpers/worlds { worked_out }
import ../places
import ../rules/grid { Cell }
import ../rules/survey { Survey }
import ../trial { Trial }

with test_tabs

test "a click, a tap and T each take a pillar or put it back, and the mine is untouched" {
  set_time_limit(8m)
  tab = finish_bed_12()
  click(tab, center(240, 137))
  expect trial_words(tab) == tall_trial
  click(tab, center(239, 135))
  expect trial_words(tab) == no_trial

  tap(tab, center(232, 137))
  expect trial_words(tab) == small_trial
  point_at(tab, center(240, 137))
  tab.key_down("t")
  tab.key_repeat("t")
  tab.key_up("t")
  expect trial_words(tab) == both_trial

  // T needs a lit lantern.
  tab.press("escape")
  tab.press("t")
  tab.hover(css("h1"))
  expect trial_words(tab) == both_trial

  tab.click("Put back")
  click(tab, center(259, 28))
  expect trial_words(tab)
    == "Without 1 pillar, you'd win at least 173 t of salt, and 52 m² of roof would fall."
  click(tab, center(259, 28))
  click(tab, center(410, 128))
  expect trial_words(tab)
    == "Without 1 pillar, you'd win at least 13 t of salt, and 8 m² of roof would fall."

  tab.click("Take all")
  expect trial_words(tab)
    == "Without 347 pillars, you'd win at least 68,481 t of salt, and 64,856 m² of roof would fall."
  click(tab, center(240, 137))
  expect trial_words(tab)
    == "Without 346 pillars, you'd win at least 68,181 t of salt, and 64,412 m² of roof would fall."
  expect_untouched_ledger(tab)
}

test "a click on a floor takes the pillar near it, and a drag, R, the right button and a pinch don't" {
  set_time_limit(8m)
  tab = finish_bed_12()
  click(tab, center(240, 130))
  expect trial_words(tab) == no_trial
  click(tab, center(240, 131))
  expect trial_words(tab) == tall_trial
  tab.click("Put back")
  click(tab, center(236, 137))
  expect trial_words(tab) == small_trial

  // The second drag begins on the pillar, and comes back to it.
  for from in [center(240, 150), center(240, 137)] {
    drag(tab, [from, center(240, 150), center(240, 137)])
    expect trial_words(tab) == small_trial
  }

  tab.press("r")
  expect trial_words(tab) == small_trial

  tab.key_down("shift")
  click(tab, center(240, 137))
  tab.key_up("shift")
  expect trial_words(tab) == small_trial

  pinch(tab, center(240, 137), center(236, 146))
  expect trial_words(tab) == small_trial

  // This clicks the middle of the canvas, where the main button does choose a pillar.
  tab.right_click(css("canvas"))
  expect trial_words(tab) == small_trial
  tab.click(css("canvas"))
  expect trial_words(tab).starts_with("Without 2 pillars")
  expect_untouched_ledger(tab)
}

test "a held button takes nothing until it's lifted, and T meanwhile leaves its press alone" {
  set_time_limit(8m)
  tab = finish_bed_12()
  button_down(tab, center(240, 137))
  expect trial_words(tab) == no_trial
  tab.press("t")
  expect trial_words(tab) == tall_trial
  tab.pointer_up()
  expect trial_words(tab) == no_trial
  expect_untouched_ledger(tab)
}

test "a button that's held from one bed to the next takes nothing" {
  set_time_limit(8m)
  tab = finish_bed_12()
  button_down(tab, center(240, 137))
  wait(1s)
  tab.press("n")
  wait(2s)
  tab.pointer_up()
  expect trial_words(tab) == no_trial and tab.is_visible("Bed no. 13")
}

test "a click on a wall brings a chamber and takes no pillar, though the wall is cut meanwhile" {
  set_time_limit(16m)
  (x, y, time) = each((269, 230, 100ms), (247, 162, 100ms), (269, 230, 3s))
  tab = finish_bed_12()
  tab.set_frame_rate(60)
  expect_ground(tab, :wall, [(x, y)])
  hold(tab, center(x, y), time)
  tab.set_frame_rate(2)
  expect ground_in(caption(tab)) == :floor and figure(tab, 0) > 0
  wait_for_miners(tab)
  expect_no_wall_about(tab, x, y)
  expect trial_words(tab) == no_trial
}

// A road is too narrow to clear all of these, so it takes a chamber.
fn expect_no_wall_about(tab: BrowserTab, x: Int, y: Int) {
  for (across, down) in [
    (0, 0), (3, 0), (-3, 0), (0, 3), (0, -3), (6, 0), (-6, 0), (0, 6), (0, -6),
  ] {
    expect ground_at(tab, center(x + across, y + down)) is :floor | :pillar
  }
}

test "a tap that slips goes by the pillar or the wall where the finger went down" {
  set_time_limit(12m)
  tab = finish_bed_12()
  for words in [tall_trial, no_trial] {
    swipe(tab, center(239, 137), center(236, 137))
    expect trial_words(tab) == words
  }

  expect_untouched_ledger(tab)

  expect_ground(tab, :wall, [(288, 137)])
  swipe(tab, center(288, 137), center(285, 137))
  wait_for_miners(tab)
  expect_no_wall_about(tab, 288, 137)
  expect trial_words(tab) == no_trial
}

// Draws a cell that's close enough to a pillar for a slip or a cut to matter.
fn draw_cell(survey: Survey, edit rng: random.Rng, is_wanted: fn(Cell) -> Bool) -> Cell {
  loop {
    cell = rng.below(grid.cell_count)
    if is_wanted(cell) and grid.around(cell, 3).any(near => survey.required[near]) { return cell }
  }
}

// It slips by up to four pixels each way.
fn tap_and_slip(tab: BrowserTab, point: Vec2, edit rng: random.Rng) {
  swipe(tab, point, point + vec2(F32(rng.between(-4, 4)), F32(rng.between(-4, 4))) / 2)
}

test "however a click slips or is held, the trial goes by its first cell, as that was then" {
  set_time_limit(16m)
  tab = finish_bed_12()
  var rng = random.new(1), trial = Trial()
  survey = worked_out(12).mine.survey

  // These dig nothing, so that survey stays the same as the page's.
  for count in 0..40 {
    cell = draw_cell(survey, edit rng, near => if count % 2 == 0 {
      survey.required[near]
    } else {
      survey.is_open(near)
    })

    tap_and_slip(tab, places.center_of(cell), edit rng)
    trial = trial.after(survey, :toggle(cell))
    expect trial_words(tab) == trial.words()
  }

  // Each of these is far enough from the others to be a wall still.
  tab.click("Put back")
  var walls = List<Cell>()
  for count in 0..20 {
    cell = draw_cell(
      survey,
      edit rng,
      near => survey.is_workable(near) and not walls.any(wall => grid.are_near(wall, near, 30)),
    )
    walls.push(cell)
    point = places.center_of(cell)
    expect ground_at(tab, point) == :wall
    if count % 2 == 0 { tap_and_slip(tab, point, edit rng) } else { hold(tab, point, 1s) }
    expect trial_words(tab) == no_trial
  }
}

// Digs five chambers, which crowd each other and leave a pillar at 17, 0. It then shows the rock
// above the bed.
fn leave_pillar_in_top_row() -> BrowserTab {
  tab = finish_bed_12()
  tab.click("Pause")
  for (x, y) in [(8, 0), (13, 0), (18, 0), (23, 0), (13, 9)] { click(tab, center(x, y)) }
  tab.click("Work")
  wait_for_miners(tab, within: 70s)
  expect (figure(tab, 1), figure(tab, 2)) == (2_945, 996_713)
  expect ground_at(tab, center(17, 0)) == :pillar
  make_window_taller(tab)
  tab
}

test "T takes nothing beyond the bed, even just above a pillar" {
  set_time_limit(12m)
  tab = leave_pillar_in_top_row()
  press_key_at(tab, center(17, -1), "t")
  expect trial_words(tab) == no_trial
  press_key_at(tab, center(17, 0), "t")
  expect trial_words(tab)
    == "Without 1 pillar, you'd win at least 49 t of salt, and 476 m² of roof would fall."
}

test "a press beyond the bed takes nothing, and one on its edge may slip beyond it" {
  set_time_limit(12m)
  tab = leave_pillar_in_top_row()
  for row in [-1, 1] {
    swipe(tab, center(17, -1), center(17, row))
    expect trial_words(tab) == no_trial
  }

  swipe(tab, center(17, 0), center(17, -2))
  expect trial_words(tab).starts_with("Without 1 pillar")
}
