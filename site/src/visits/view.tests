// Which part of the bed is shown, as the visitor moves the view or leaves it to itself.
import shading
import test_tabs { BrowserTab, becomes_true, css, wait }
import ../helpers/cells { center }
import ../helpers/colors { color_at, draw }
import ../helpers/ground { ground_in }
import ../helpers/pointer { caption_at, ground_at }
import ../helpers/tabs { catch_up, figure, open_first_screen, open_mine }
import ../helpers/worlds { worked_for }
import ../miners/lantern { Lantern }
import ../page/viewpoint { Viewpoint }
import ../places
import ../world { head_start }

with test_tabs

test "the first screen is close to the shaft, and a button shows the whole bed" {
  set_time_limit(8m)
  tab = open_first_screen()
  draw(tab)
  expect lit_points_about_the_shaft(tab) >= 2
  tab.click("Show all")
  draw(tab)
  expect lit_points_about_the_shaft(tab) == 0
}

// Looks at eight points that are 140 pixels from the middle of the window.
fn lit_points_about_the_shaft(tab: BrowserTab) -> Int {
  ring = List.filled_by(8, k => places.middle + shading.direction(F32(k) * 0.785) * 70)
  ring.count(at => color_at(tab, at).r > 130)
}

test "the wheel zooms in" {
  set_time_limit(8m)
  tab = open_mine()
  tab.click("Pause")
  expect tab.is_disabled("Zoom out")
  for _ in 0..10 { tab.scroll_by(css("canvas"), 0, -100) }
  expect tab.is_enabled("Zoom out")
}

test "the arrow keys move the view, whichever button has the focus, unless the label is open" {
  set_time_limit(8m)
  tab = open_mine()
  tab.click("Pause")
  over_shaft = caption_at(tab, center(240, 150))
  expect ground_in(over_shaft) == :floor
  for button in ["Pause", "Roof", "Zoom in"] {
    tab.click(button)
    for key in ["0", "+", "+", "+"] { tab.press(key) }
    expect caption_at(tab, center(240, 150)) == over_shaft
    for _ in 0..10 { tab.press("right") }
    expect ground_at(tab, center(240, 150)) == :unseen
  }

  for key in ["0", "+", "+", "+", "?"] { tab.press(key) }
  for _ in 0..10 { tab.press("right") }
  tab.click("Back to the mine")
  expect caption_at(tab, center(240, 150)) == over_shaft
}

test "the view pulls back by itself until it shows the whole bed" {
  set_time_limit(8m)
  tab = open_first_screen()
  expect tab.is_enabled("Zoom out")
  tab.click("Hurry")
  expect becomes_true(1m, () => tab.is_disabled("Zoom out"))
}

// As the view pulls back, a resting lantern moves over the bed, and leads the miners as it goes.
// The twin's view and pace are given nothing but its spread and the time.
test "with the pointer at rest off the center, the mine goes just as its spread and the time say" {
  set_time_limit(8m)
  tab = open_first_screen(bed: 12)
  tab.press("p")
  wait(60s)
  var twin = worked_for(12, head_start), sight = Viewpoint()
  catch_up(edit twin, tab, seconds: 0.5)
  canvas = tab.bounding_box(css("canvas"))
  sight.resize(canvas.width.round(), canvas.height.round())
  for _ in 0..120 { sight.keep_in_sight(twin.spread, 0.5) }

  tab.point_at(css("canvas"), 620, 200)
  tab.press("p")
  wait(60s)
  tab.press("p")
  for _ in 0..120 {
    twin.lantern = Lantern { at: sight.point_under(620, 200), is_lit: true }
    twin.run(0.5)
    sight.keep_in_sight(twin.spread, 0.5)
  }

  figures = twin.figures()
  expect [0, 1, 2].map(k => figure(tab, k)) == [figures.faces, figures.refused, figures.hauled]
}
