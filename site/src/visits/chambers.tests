// Which of the visitor's gestures bring a chamber, and how it's shown.
import shading
import test_tabs { css, wait }
import ../helpers/bed_12 { finish_bed_12, no_trial }
import ../helpers/cells { center }
import ../helpers/colors { color_at, draw, is_rock }
import ../helpers/ground { ground_in }
import ../helpers/pointer {
  button_down, click, drag, expect_ground, ground_at, pinch, press_key_at, swipe, tap,
}
import ../helpers/tabs {
  caption, figure, finish_mine, make_window_taller, open_mine, trial_words, wait_for_miners,
}

with test_tabs

test "a click on unseen rock brings a chamber, which is round in every look" {
  set_time_limit(32m)
  tab = finish_bed_12()
  click(tab, center(120, 20))
  wait_for_miners(tab)
  expect_ground(tab, :floor, [(126, 20), (120, 14), (124, 24)])
  expect_ground(tab, :wall, [(127, 20), (120, 13), (125, 24)])

  // The road comes in from below, and may be on one of these rays.
  rays = List.filled_by(16, k => shading.direction(F32(k) * 0.3927))
  tab.hover(css("h1"))
  wait(5s)
  for look in ["Halls", "Roof", "Plan"] {
    tab.click(look)
    draw(tab)
    tab.set_gpu_drawing(false)
    expect rays.count(way => is_rock(color_at(tab, center(120, 20) + way * 5), look)) == 0
    expect rays.count(way => is_rock(color_at(tab, center(120, 20) + way * 7.5), look)) >= 14
  }
}

type Gesture = tap | key | slipping_tap | slipping_click

test "a tap and R bring a chamber too, about the cell where they went down" {
  set_time_limit(12m)
  tab = finish_bed_12()
  point = center(12, 250)
  match each(Gesture.all) {
    :tap => tap(tab, point)
    :key => press_key_at(tab, point, "r")
    :slipping_tap => swipe(tab, point, center(9, 250))
    :slipping_click => drag(tab, [point, center(11, 250)])
  }

  wait_for_miners(tab)
  expect_ground(tab, :floor, [(6, 250), (12, 256)])
  expect_ground(tab, :wall, [(5, 250), (12, 257)])
}

test "a click on a wall brings a chamber, though the wall is cut before the button is lifted" {
  set_time_limit(12m)
  tab = finish_bed_12()
  expect_ground(tab, :wall, [(26, 209)])
  tab.set_frame_rate(20)
  wait(500ms)
  button_down(tab, center(26, 209))
  wait(each(200ms, 3s))
  expect ground_in(caption(tab)) == :floor
  tab.pointer_up()
  wait_for_miners(tab)
  expect_ground(tab, :floor, [(20, 209), (26, 203)])
  expect_ground(tab, :wall, [(19, 209)])
}

test "two clicks in a pause wait for Work, and each has its own chamber" {
  set_time_limit(12m)
  tab = finish_bed_12()
  tab.click("Pause")
  for x in [120, 124] { click(tab, center(x, 20)) }
  wait(10s)
  expect (figure(tab, 0), figure(tab, 2)) == (1, 996_203)
  expect ground_at(tab, center(120, 20)) == :unseen

  tab.click("Work")
  wait_for_miners(tab)
  expect_ground(tab, :floor, [(120, 14), (124, 14), (130, 20)])
  expect_ground(tab, :wall, [(122, 14), (131, 20)])
}

test "each of ten clicks in a paused young mine gets its chamber" {
  set_time_limit(12m)

  // With no GPU there's no frame, so bed 12 is paused before its miners' first step.
  tab = open_mine(bed: 11)
  tab.lose_gpu(1s)
  for key in ["n", "p"] { tab.press(key) }
  wait(5s)
  tab.press("0")
  expect tab.is_visible("Bed no. 12") and figure(tab, 2) == 74_027

  clicks = [
    (420, 262), (430, 287), (412, 299), (422, 299), (402, 278), (389, 254), (358, 269), (354, 250),
    (376, 230), (389, 279),
  ]
  for (x, y) in clicks { click(tab, center(x, y)) }
  tab.hover(css("h1"))
  finish_mine(tab)
  for (x, y) in clicks[..] + [(416, 299), (422, 293), (428, 299)] {
    expect ground_at(tab, center(x, y)) is :floor | :pillar
  }
}

test "a click beyond the bed brings half a chamber" {
  set_time_limit(12m)
  tab = finish_bed_12()
  make_window_taller(tab)
  click(tab, center(110, -10))
  wait_for_miners(tab)
  expect_ground(tab, :floor, [(104, 0), (116, 0), (110, 6)])
  expect_ground(tab, :wall, [(117, 0)])
}

test "R beyond the bed, in a pause, brings half a chamber and takes no pillar" {
  set_time_limit(12m)
  tab = finish_bed_12()
  tab.click("Pause")
  make_window_taller(tab)
  press_key_at(tab, center(110, -10), "r")
  tab.click("Work")
  wait_for_miners(tab)
  expect_ground(tab, :floor, [(104, 0), (116, 0), (110, 6)])
  expect_ground(tab, :wall, [(117, 0)])
  expect figure(tab, 2) == 996_367 and trial_words(tab) == no_trial
}

test "a drag brings no chamber at either end, and nor does a pinch" {
  set_time_limit(12m)
  tab = finish_bed_12()
  drag(tab, [center(100, 20), center(120, 20)])

  pinch(tab, center(12, 250), center(62, 250))

  wait_for_miners(tab)
  expect_ground(tab, :floor, [(120, 20)])
  expect_ground(tab, :missed, [(126, 20), (120, 14), (100, 14), (12, 250)])
}

test "a click on a floor or a pillar digs nothing, even after a press on rock that came to nothing" {
  set_time_limit(12m)
  tab = finish_bed_12()
  pinch(tab, center(26, 209), center(62, 250))

  // The last of these is a floor with walls in reach of a chamber.
  expect_ground(tab, :floor, [(27, 209)])
  for (x, y) in [(240, 130), (240, 137), (232, 137), (27, 209)] { click(tab, center(x, y)) }
  wait(10s)
  expect (figure(tab, 0), figure(tab, 2)) == (0, 996_203)
}

test "an unfinished chamber is kept for the next visitor" {
  set_time_limit(12m)
  tab = finish_bed_12()
  click(tab, center(26, 209))
  wait(1s)
  tab.click("Pause")
  expect ground_at(tab, center(20, 209)) == :unseen
  wait(110s)
  expect figure(tab, 0) == 1
  wait(20s)
  expect_ground(tab, :floor, [(20, 209), (26, 203)])
}

test "a new bed drops an unfinished chamber" {
  set_time_limit(12m)
  tab = open_mine(bed: 12)
  tab.click("Pause")
  click(tab, center(12, 250))
  tab.click("New bed")
  wait(40s)
  tab.press("0")
  expect tab.is_visible("Bed no. 13") and ground_at(tab, center(12, 250)) == :unseen
}
