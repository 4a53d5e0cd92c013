// What the exhibit does when its visitor walks away.
import test_tabs { BrowserTab, becomes_true, css, wait }
import ../helpers/cells { center }
import ../helpers/pointer { Input, click, give, ground_at }
import ../helpers/tabs { catch_up, chosen, figure, finish_mine, open_first_screen, open_mine }
import ../world { World }

with test_tabs

fn leave_frozen() -> BrowserTab {
  tab = open_first_screen(bed: 12)
  for button in ["Roof", "Pause", "Zoom in"] { tab.click(button) }
  tab.press("w")
  tab.click("Why lace?")
  tab
}

fn is_frozen(tab: BrowserTab) -> Bool {
  chosen(tab) == ["Roof", "Pause"] and tab.count(css("dialog")) == 1
}

test "two minutes after its visitor has left, the same mine is at work for the next one" {
  set_time_limit(8m)
  tab = leave_frozen()
  wait(500ms)
  (left, hauled) = (tab.screen(), figure(tab, 2))
  var twin = World(12)
  catch_up(edit twin, tab)
  wait(114.5s)
  expect tab.screen() == left and is_frozen(tab) and tab.count(css(".crosshair")) == 1

  wait(10s)
  expect tab.count(css("dialog, .crosshair")) == 0 and chosen(tab) == ["Halls", "Work"]
  expect tab.is_visible("Bed no. 12") and tab.has_text(css(".hint"), "Sweep the dark")
  twin.run(4)
  least = twin.mine.hauled
  twin.run(2)
  expect hauled < least <= figure(tab, 2) <= twin.mine.hauled

  expect tab.is_enabled("Zoom out") and becomes_true(4m, () => tab.is_disabled("Zoom out"))
}

test "a turn of the wheel starts the two minutes again" {
  set_time_limit(8m)
  tab = leave_frozen()
  wait(100s)
  tab.scroll_by(css("dialog"), 0, 100)
  wait(115s)
  expect is_frozen(tab)
  wait(10s)
  expect chosen(tab) == ["Halls", "Work"]
}

test "any kind of input starts the two minutes again" {
  set_time_limit(8m)
  tab = open_mine()
  tab.click("Pause")
  wait(62s)
  for input in Input.all {
    give(tab, input)
    wait(62s)
    if chosen(tab) != ["Halls", "Pause"] { panic("this input wasn't noticed: {input.name}") }
  }

  wait(57s)
  expect chosen(tab) == ["Halls", "Pause"]
  wait(2s)
  expect chosen(tab) == ["Halls", "Work"]
}

test "a road that was staked out during a pause is driven once its visitor has left" {
  set_time_limit(8m)
  tab = open_mine(bed: 12)
  tab.click("Pause")
  expect ground_at(tab, center(10, 150)) == :unseen
  click(tab, center(10, 150))
  wait(150s)
  expect ground_at(tab, center(10, 150)) == :floor
}

test "a worked-out mine that was left paused shows its plan, and then waits its 45 seconds" {
  set_time_limit(8m)
  tab = open_mine(bed: 12)
  finish_mine(tab)
  for button in ["Halls", "Pause"] { tab.click(button) }
  wait(125s)
  expect tab.is_visible("Bed no. 12") and chosen(tab) == ["Plan", "Work"]
  wait(35s)
  expect tab.is_visible("Bed no. 12") and figure(tab, 2) == 996_203
  wait(10s)
  expect tab.is_visible("Bed no. 13")
}

test "a bed that opens by itself doesn't start the two minutes again" {
  set_time_limit(8m)
  tab = open_mine(bed: 12)
  finish_mine(tab)
  for key in ["w", "?"] { tab.press(key) }
  wait(115s)
  expect tab.is_visible("Bed no. 13") and tab.count(css("dialog, .crosshair")) == 2
  wait(10s)
  expect tab.is_visible("Bed no. 13") and tab.count(css("dialog, .crosshair")) == 0
}
