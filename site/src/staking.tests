// Which of the visitor's stakes bring a road, and how far it comes.
import shading { vec2 }
import test_tabs { BrowserTab, becomes_true, css, wait }
import ./helpers/bed_12 { finish_bed_12 }
import ./helpers/cells { center }
import ./helpers/colors { patches }
import ./helpers/ground { ground_in }
import ./helpers/pointer {
  click, drag, drag_for, expect_ground, finger_down, ground_at, press_key_at, swipe,
}
import ./helpers/tabs { caption, figure, make_window_taller, open_mine, wait_for_miners }
import ./helpers/worlds { worked_out }
import ./inspection { inspect }
import ./places

with test_tabs

fn ledger(tab: BrowserTab) -> List<Text> { tab.texts(css(".ledger dd")) }

test "a click on a floor, a tap on a pillar's wall and R over its inside dig nothing" {
  set_time_limit(8m)
  (tab, twin) = (finish_bed_12(), worked_out(12))
  (survey, before) = (twin.mine.survey, ledger(tab))
  (wall, inside) = (center(239, 137), center(240, 137))
  expect survey.required[places.cell_under(wall)] and survey.seen[places.cell_under(inside)] is none

  click(tab, patches(3, cell => survey.is_open(cell))[3])
  expect ground_in(caption(tab)) == :floor

  finger_down(tab, wall)
  expect ground_in(caption(tab)) == :pillar
  tab.finger_up()

  press_key_at(tab, inside, "r")
  expect ground_in(caption(tab)) == :taken

  wait(10s)
  expect ledger(tab) == before and figure(tab, 0) == 0
}

test "a drag along a hall digs nothing, and one that leaves it brings a road" {
  set_time_limit(8m)
  (tab, twin) = (finish_bed_12(), worked_out(12))
  before = ledger(tab)
  along =
    List.filled_by(25, k => inspect(twin.mine.survey, places.cell_under(vec2(F32(228 + k), 137))))
  expect along.has(:pillar) and along.all(found => found is :pillar | :roof(_, _, _))
  drag(tab, [center(228, 137), center(252, 137)])
  wait(10s)
  expect ledger(tab) == before

  expect inspect(twin.mine.survey, places.cell_under(vec2(228, 3))) == :hidden
  drag(tab, [center(228, 137), center(228, 3)])
  wait(30s)
  expect ground_at(tab, center(228, 3)) == :floor
}

test "a drag into a hall digs only along its line, in half a second, in two or in a pause" {
  set_time_limit(16m)
  (pace, time) = each(("Work", 500ms), ("Work", 2s), ("Pause", 500ms))
  tab = finish_bed_12()
  tab.click(pace)
  drag_for(tab, time, center(193, 137), center(265, 137))
  tab.click("Work")
  wait_for_miners(tab)
  expect_ground(tab, :floor, [(199, 137), (221, 137)])
  expect_ground(tab, :missed, [(258, 114)])
  expect_ground(tab, :wall, [(259, 161)])
}

test "a quick drag's road takes up again beyond a hall and its pillars" {
  set_time_limit(12m)
  tab = finish_bed_12()
  drag_for(tab, 500ms, center(193, 137), center(310, 137))
  wait_for_miners(tab)
  expect_ground(tab, :floor, [(289, 137), (302, 137), (310, 137)])
  expect_ground(tab, :missed, [(258, 114)])
  expect_ground(tab, :wall, [(259, 161)])
}

test "a drag's road reaches its end, whatever its length, by a mouse or a finger" {
  set_time_limit(8m)
  tab = open_mine(bed: 12)
  is_finger = each(false, true)

  // Stakes are three cells apart, so these end at each distance from one.
  ends = List.filled_by(6, k => (20 + k * 12, 280 + k))
  for (x, y) in ends {
    (from, to) = (center(x, 265), center(x, y))
    if is_finger { swipe(tab, from, to) } else { drag(tab, [from, to]) }
  }

  wait(40s)
  expect_ground(tab, :floor, ends)
}

test "one click brings a road to a cell at the very edge, and so does a click beyond it" {
  set_time_limit(12m)
  (point, (x, y)) =
    each((center(240, 0), (240, 0)), (center(479, 150), (479, 150)), (center(240, -10), (240, 0)))

  tab = open_mine(bed: 12)
  make_window_taller(tab)
  click(tab, point)

  expect ground_at(tab, center(x, y)) == :unseen
  expect becomes_true(29s, () => tab.has_text(css(".hint"), "m from support"))
}
