// What the exhibit does when a mine is worked out.
import test_tabs { wait }
import ../helpers/pointer { Input, give }
import ../helpers/tabs { figure, finish_mine, open_mine }

with test_tabs

test "a worked-out mine shows its plan, and then gives way to the next bed" {
  set_time_limit(8m)
  tab = open_mine()
  finish_mine(tab)
  expect figure(tab, 0) == 0 and tab.is_visible("Left standing")
  wait(40s)
  expect tab.is_visible("Bed no. 1")
  wait(8s)
  expect tab.is_visible("Bed no. 2") and tab.is_visible("Rich salt")
}

test "a worked-out mine stays while it gets any kind of input, or it's paused" {
  set_time_limit(8m)
  tab = open_mine()
  finish_mine(tab)
  wait(30s)

  // The waits before and after any one input are together long enough to lose the mine.
  for input in Input.all {
    give(tab, input)
    wait(30s)
    if not tab.is_visible("Bed no. 1") { panic("the mine was lost after this input: {input.name}") }
  }

  tab.click("Back to the mine")
  tab.click("Pause")
  wait(50s)
  expect tab.is_visible("Bed no. 1")
}
