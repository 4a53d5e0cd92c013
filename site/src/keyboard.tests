// What a visitor can do with the keys alone.
import test_tabs { css }
import ./visiting { open_mine }

with test_tabs

test "holding P pauses the mine, and doesn't set it going again" {
  set_time_limit(8m)
  tab = open_mine()
  tab.key_down("p")
  tab.key_repeat("p")
  tab.key_up("p")
  expect tab.texts(css("[aria-pressed=true]")) == ["Halls", "Pause"]
}
