// What a visitor can do with the keys alone.
import test_tabs { css, wait }
import ./visiting { figure, open_mine }

with test_tabs

test "holding P pauses the mine, and doesn't set it going again" {
  set_time_limit(8m)
  tab = open_mine()
  tab.key_down("p")
  tab.key_repeat("p")
  tab.key_up("p")
  expect tab.texts(css("[aria-pressed=true]")) == ["Halls", "Pause"]
}

test "the keys alone can measure a roof and start a road" {
  set_time_limit(8m)
  tab = open_mine()
  tab.press("p")
  faces = figure(tab, 0)
  for key in ["d", "a"] { tab.press(key) }
  wait(1s)
  expect tab.has_text(css(".hint"), "This roof is")
  tab.press("r")
  wait(1s)
  expect figure(tab, 0) == faces + 1
}
