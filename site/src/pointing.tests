// Where the visitor's stakes go. A test's steps let frames run in between, so these tests take the
// GPU away to act before the next one, as a quick visitor can.
import shading { vec2 }
import test_tabs { css, wait }
import ./helpers/colors { color_at, draw, is_blue }
import ./helpers/pointer { finger_down, point_at }
import ./helpers/tabs { figure, open_mine, window_size }
import ./helpers/worlds { worked_for }
import ./places

with test_tabs

// A bed opens this much closer than the whole of it, about its middle.
const opening_scale = 3.6

test "a click just as a new bed opens sends its road there, and not to the far corner" {
  set_time_limit(8m)
  tab = open_mine()
  point_at(tab, vec2(60, 40))
  tab.lose_gpu(1s)
  for key in ["n", "p"] { tab.press(key) }
  tab.pointer_down()
  tab.pointer_up()
  wait(5s)
  tab.press("0")
  draw(tab)
  expect not is_blue(color_at(tab, vec2(476, 296)))
  expect is_blue(color_at(tab, places.middle.mix(vec2(60, 40), 1 / opening_scale)))
}

type Upset = new_bed | new_window | new_page

test "a click stakes the ground that's under it, whatever has changed since the last frame" {
  set_time_limit(8m)
  upset = each(Upset.all)
  tab = open_mine()
  (width, height) = window_size(tab)
  tab.lose_gpu(1s)
  match upset {
    :new_bed => tab.press("n")
    :new_window => tab.resize(width + 300, height)
    :new_page => tab.reload()
  }

  tab.press("p")
  (canvas, aim) = (tab.bounding_box(css("canvas")), vec2(400, -220))
  tab.point_at(css("canvas"), canvas.width / 2 + F64(aim.x), canvas.height / 2 + F64(aim.y))
  tab.pointer_down()
  tab.pointer_up()

  tab.resize(width, height)
  wait(5s)
  tab.press("0")
  draw(tab)
  cell_pixels: F32 = if upset == :new_window { 2 } else { 2 * opening_scale }
  expect is_blue(color_at(tab, places.middle + aim / cell_pixels))
}

type Gesture = click | drag | tap

test "a new bed gets no road from a gesture that began on the last one" {
  set_time_limit(8m)
  gesture = each(Gesture.all)
  tab = open_mine()
  tab.lose_gpu(1s)
  point_at(tab, vec2(60, 40))
  if gesture == :tap { finger_down(tab, vec2(60, 40)) } else { tab.pointer_down() }
  if gesture == :click { tab.pointer_up() }

  for key in ["n", "p"] { tab.press(key) }
  if gesture == :tap { tab.finger_up() }
  if gesture == :drag {
    point_at(tab, vec2(70, 40))
    tab.pointer_up()
  }

  wait(5s)
  untouched = worked_for(2, 58)
  expect (figure(tab, 0), figure(tab, 2)) == (untouched.crew.faces.size, untouched.mine.hauled)
}
