// Where the visitor's stakes go. A test's steps let frames run in between, so these tests take the
// GPU away to act before the next one, as a quick visitor can.
import shading { vec2 }
import test_tabs { wait }
import ./places
import ./visiting { color_of, draw, is_blue, open_mine, point_at }

with test_tabs

// A bed opens this much closer than the whole of it, about its middle.
const opening_scale = 3.6

test "a click just as a new bed opens sends its road there, and not to the far corner" {
  set_time_limit(8m)
  tab = open_mine()
  point_at(tab, vec2(60, 40))
  tab.lose_gpu(1s)
  for key in ["n", "p"] { tab.press(key) }
  tab.pointer_down()
  tab.pointer_up()
  wait(5s)
  tab.press("0")
  draw(tab)
  expect not is_blue(color_of(tab, vec2(476, 296)))
  expect is_blue(color_of(tab, places.middle.mix(vec2(60, 40), 1 / opening_scale)))
}
