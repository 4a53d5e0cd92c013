// What a visitor can do with the keys alone.
import shading { Vec2, vec2 }
import test_tabs { css, wait }
import ../helpers/colors { color_at, draw, is_blue }
import ../helpers/ground { Ground, ground_in }
import ../helpers/pointer { caption_at, point_at }
import ../helpers/tabs { caption, chosen, figure, open_mine }
import ../places

with test_tabs

test "holding P pauses the mine, and doesn't set it going again" {
  set_time_limit(8m)
  tab = open_mine()
  tab.key_down("p")
  tab.key_repeat("p")
  tab.key_up("p")
  expect chosen(tab) == ["Halls", "Pause"]
}

test "H and P each choose their pace or go back to Work, and N goes from the last bed to the first" {
  set_time_limit(8m)
  tab = open_mine(bed: 9999)
  for (key, pace) in [
    ("h", "Hurry"), ("h", "Work"), ("p", "Pause"), ("h", "Hurry"), ("p", "Pause"),
  ] {
    tab.press(key)
    expect chosen(tab) == ["Halls", pace]
  }

  for key in ["2", "n"] { tab.press(key) }
  expect tab.is_visible("Bed no. 1") and chosen(tab) == ["Halls", "Work"]
}

test "the keys alone can measure a roof and start a road" {
  set_time_limit(8m)
  tab = open_mine()
  tab.press("p")
  faces = figure(tab, 0)
  for key in ["d", "a"] { tab.press(key) }
  expect ground_in(caption(tab)) == :floor
  for _ in 0..15 { tab.press("w") }
  tab.press("r")
  wait(1s)
  expect figure(tab, 0) == faces + 1
}

test "wherever the keys take the lantern, it does what the pointer would do there" {
  set_time_limit(8m)
  tab = open_mine(bed: 12)
  tab.press("p")
  unlit = caption(tab)

  // The keys take it on from where the pointer left it, by three cells a step at this scale.
  var at = places.middle + 0.5, by_keys = List<(Vec2, Text)>()
  point_at(tab, at)
  for (key, way, steps) in [
    ("w", vec2(0, -1), 5),
    ("a", vec2(-1, 0), 3),
    ("s", vec2(0, 1), 9),
    ("d", vec2(1, 0), 30),
  ] {
    tab.key_down(key)
    for step in 0..steps {
      if step > 0 { tab.key_repeat(key) }
      at += way * 3
      by_keys.push((at, caption(tab)))
    }

    tab.key_up(key)
  }

  (mark, canvas) = (tab.bounding_box(css(".crosshair")), tab.bounding_box(css("canvas")))
  middle = vec2(F32(mark.x + mark.width / 2 - canvas.x), F32(mark.y + mark.height / 2 - canvas.y))
  expect (middle - at * 2).length() < 1

  tab.press("r")
  tab.press("escape")
  expect caption(tab) == unlit and tab.count(css(".crosshair")) == 0
  draw(tab)
  expect is_blue(color_at(tab, at))
  tab.set_gpu_drawing(false)

  for ground in [Ground.floor, :pillar, :wall, :unseen] {
    expect by_keys.any(((_, text)) => ground_in(text) == ground)
  }

  for (point, text) in by_keys { expect caption_at(tab, point) == text }
}

test "the label tells of the keys for the lantern and the view" {
  set_time_limit(8m)
  tab = open_mine()
  tab.press("?")
  tab.click("Keys")
  for words in [
    "Move the lantern up",
    "Stake out a road to the lantern",
    "Take the pillar under the lantern",
    "The arrow keys",
  ] {
    expect tab.has_text(css("dialog"), words)
  }
}
