// Which of the visitor's gestures bring a road, and where it goes.
import shading { vec2 }
import test_tabs { becomes_true, css, wait }
import ../helpers/bed_12 { expect_untouched_ledger, finish_bed_12 }
import ../helpers/cells { center }
import ../helpers/colors { color_at, draw, is_blue, is_dark, patches }
import ../helpers/ground { ground_in }
import ../helpers/pointer {
  caption_at, click, drag, drag_for, expect_ground, finger_down, finger_move, ground_at, point_at,
  press_key_at, swipe, tap,
}
import ../helpers/tabs {
  caption, figure, ledger, make_window_taller, open_mine, wait_for_miners, window_size,
}
import ../helpers/worlds { worked_for, worked_out }
import ../inspection { inspect }
import ../places
import ../world { World, head_start }

with test_tabs

test "a drag sets stakes, and the miners drive a road along them" {
  set_time_limit(8m)
  tab = open_mine()
  tab.click("Pause")
  route = [vec2(420, 60), vec2(420, 90), vec2(420, 120)]
  drag(tab, [route[0], vec2(420, 121)])
  draw(tab)
  for at in route { expect is_blue(color_at(tab, at)) }

  tab.set_gpu_drawing(false)
  tab.click("Hurry")
  wait(7s)
  draw(tab)
  for at in route {
    expect not is_dark(color_at(tab, at)) and not is_blue(color_at(tab, at))
  }

  expect is_dark(color_at(tab, vec2(60, 90)))
}

test "a click on barren ground brings a gray road" {
  set_time_limit(8m)
  tab = open_mine()
  barren = vec2(12, 200)
  expect World(1).hidden_geology().richness(barren) < 0.05
  click(tab, barren)
  tab.click("Hurry")
  wait(8s)
  draw(tab)
  road = color_at(tab, barren + vec2(1, 0))
  expect 85 < road.r < road.b < 170
}

test "a tap starts a road, and a pinch doesn't" {
  set_time_limit(8m)
  tab = open_mine()
  tab.click("Pause")
  faces = figure(tab, 0)
  finger_down(tab, vec2(300, 150))
  finger_down(tab, vec2(350, 150), finger: 2)
  finger_move(tab, vec2(400, 150), finger: 2)
  tab.finger_up(finger: 2)
  finger_move(tab, vec2(275, 150))
  tab.finger_up()
  wait(1s)
  expect figure(tab, 0) == faces and tab.is_enabled("Zoom out")
  tap(tab, vec2(300, 50))
  wait(1s)
  expect figure(tab, 0) == faces + 1
}

test "the main button starts a road, and the right button doesn't" {
  set_time_limit(8m)
  tab = open_mine()
  tab.click("Pause")
  faces = figure(tab, 0)
  point_at(tab, vec2(60, 40))
  tab.right_click(css("canvas"))
  wait(1s)
  expect figure(tab, 0) == faces
  click(tab, vec2(60, 40))
  wait(1s)
  expect figure(tab, 0) == faces + 1
}

test "a click on a floor, a tap on a pillar's wall and R over its inside dig nothing" {
  set_time_limit(8m)
  (tab, twin) = (finish_bed_12(), worked_out(12))
  (survey, before) = (twin.mine.survey, ledger(tab))
  (wall, inside) = (center(239, 137), center(240, 137))
  expect survey.required[places.cell_under(wall)] and survey.seen[places.cell_under(inside)] is none

  click(tab, patches(3, cell => survey.is_open(cell))[3])
  expect ground_in(caption(tab)) == :floor

  finger_down(tab, wall)
  expect ground_in(caption(tab)) == :pillar
  tab.finger_up()

  press_key_at(tab, inside, "r")
  expect ground_in(caption(tab)) == :taken

  wait(10s)
  expect ledger(tab) == before and figure(tab, 0) == 0
}

test "a drag along a hall digs nothing, and one that leaves it brings a road" {
  set_time_limit(8m)
  (tab, twin) = (finish_bed_12(), worked_out(12))
  before = ledger(tab)
  along =
    List.filled_by(25, k => inspect(twin.mine.survey, places.cell_under(vec2(F32(228 + k), 137))))
  expect along.has(:pillar) and along.all(found => found is :pillar | :roof(_, _, _))
  drag(tab, [center(228, 137), center(252, 137)])
  wait(10s)
  expect ledger(tab) == before

  expect inspect(twin.mine.survey, places.cell_under(vec2(228, 3))) == :hidden
  drag(tab, [center(228, 137), center(228, 3)])
  wait(30s)
  expect ground_at(tab, center(228, 3)) == :floor
}

test "a drag into a hall digs only along its line, in half a second, in two or in a pause" {
  set_time_limit(16m)
  (pace, time) = each(("Work", 500ms), ("Work", 2s), ("Pause", 500ms))
  tab = finish_bed_12()
  tab.click(pace)
  drag_for(tab, time, center(193, 137), center(265, 137))
  tab.click("Work")
  wait_for_miners(tab)
  expect_ground(tab, :floor, [(199, 137), (221, 137)])
  expect_ground(tab, :missed, [(258, 114)])
  expect_ground(tab, :wall, [(259, 161)])
}

test "a drag leaves a sliver of rock that's between two stakes on floors" {
  set_time_limit(8m)
  tab = finish_bed_12()
  drag_for(tab, 500ms, center(219, 137), center(231, 137))
  wait(10s)
  expect caption_at(tab, center(221, 137)) == "This wall is 88% salt."
  expect_untouched_ledger(tab)
}

test "a quick drag's road takes up again beyond a hall and its pillars" {
  set_time_limit(12m)
  tab = finish_bed_12()
  drag_for(tab, 500ms, center(193, 137), center(310, 137))
  wait_for_miners(tab)
  expect_ground(tab, :floor, [(289, 137), (302, 137), (310, 137)])
  expect_ground(tab, :missed, [(258, 114)])
  expect_ground(tab, :wall, [(259, 161)])
}

test "a drag's road reaches its end, whatever its length, by a mouse or a finger" {
  set_time_limit(8m)
  tab = open_mine(bed: 12)
  is_finger = each(false, true)

  // Stakes are three cells apart, so these end at each distance from one.
  ends = List.filled_by(6, k => (20 + k * 12, 280 + k))
  for (x, y) in ends {
    (from, to) = (center(x, 265), center(x, y))
    if is_finger { swipe(tab, from, to) } else { drag(tab, [from, to]) }
  }

  wait(40s)
  expect_ground(tab, :floor, ends)
}

test "one click brings a road to a cell at the very edge, and so does a click beyond it" {
  set_time_limit(12m)
  (point, (x, y)) =
    each((center(240, 0), (240, 0)), (center(479, 150), (479, 150)), (center(240, -10), (240, 0)))

  tab = open_mine(bed: 12)
  make_window_taller(tab)
  click(tab, point)

  expect ground_at(tab, center(x, y)) == :unseen
  expect becomes_true(29s, () => tab.has_text(css(".hint"), "m from support"))
}

// A bed opens this much closer than the whole of it, about its middle.
const opening_scale = 3.6

// A test's steps let frames run in between, so this test and the next two take the GPU away to act
// before the next frame, as a quick visitor can.
test "a click just as a new bed opens sends its road there, and not to the far corner" {
  set_time_limit(8m)
  tab = open_mine()
  point_at(tab, vec2(60, 40))
  tab.lose_gpu(1s)
  for key in ["n", "p"] { tab.press(key) }
  tab.pointer_down()
  tab.pointer_up()
  wait(5s)
  tab.press("0")
  draw(tab)
  expect not is_blue(color_at(tab, vec2(476, 296)))
  expect is_blue(color_at(tab, places.middle.mix(vec2(60, 40), 1 / opening_scale)))
}

type Upset = new_bed | new_window | new_page

test "a click stakes the ground that's under it, whatever has changed since the last frame" {
  set_time_limit(8m)
  upset = each(Upset.all)
  tab = open_mine()
  (width, height) = window_size(tab)
  tab.lose_gpu(1s)
  match upset {
    :new_bed => tab.press("n")
    :new_window => tab.resize(width + 300, height)
    :new_page => tab.reload()
  }

  tab.press("p")
  (canvas, aim) = (tab.bounding_box(css("canvas")), vec2(400, -220))
  tab.point_at(css("canvas"), canvas.width / 2 + F64(aim.x), canvas.height / 2 + F64(aim.y))
  tab.pointer_down()
  tab.pointer_up()

  tab.resize(width, height)
  wait(5s)
  tab.press("0")
  draw(tab)
  cell_pixels: F32 = if upset == :new_window { 2 } else { 2 * opening_scale }
  expect is_blue(color_at(tab, places.middle + aim / cell_pixels))
}

type Gesture = click | drag | tap

test "a new bed gets no road from a gesture that began on the last one" {
  set_time_limit(8m)
  gesture = each(Gesture.all)
  tab = open_mine()
  tab.lose_gpu(1s)
  point_at(tab, vec2(60, 40))
  if gesture == :tap { finger_down(tab, vec2(60, 40)) } else { tab.pointer_down() }
  if gesture == :click { tab.pointer_up() }

  for key in ["n", "p"] { tab.press(key) }
  if gesture == :tap { tab.finger_up() }
  if gesture == :drag {
    point_at(tab, vec2(70, 40))
    tab.pointer_up()
  }

  wait(5s)
  untouched = worked_for(2, head_start)
  expect (figure(tab, 0), figure(tab, 2)) == (untouched.crew.faces.size, untouched.mine.hauled)
}
