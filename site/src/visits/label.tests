// What the museum's label says, and where it opens.
import test_tabs { BrowserTab, css, wait }
import ../helpers/tabs { chosen, open_mine }

with test_tabs

test "the exhibit explains itself, and its keys work" {
  set_time_limit(8m)
  tab = open_mine()
  tab.click("Why lace?")
  expect tab.has_text(css("dialog"), "But a roof can only span so far.")
  expect tab.has_text(css("dialog"), "Click one, or press T")
  expect tab.has_text(css("dialog"), "your road ends in a round chamber")
  tab.click("Back to the mine")
  expect tab.count(css("dialog")) == 0

  for key in ["n", "p", "2"] { tab.press(key) }
  expect chosen(tab) == ["Roof", "Pause"] and tab.is_visible("Bed no. 2")
  for key in ["p", "3"] { tab.press(key) }
  expect chosen(tab) == ["Plan", "Work"]
}

// Whether the title and the first line under it are in the label's frame, and in the window.
fn is_at_top(tab: BrowserTab) -> Bool {
  wait(500ms)
  (window, frame) = (tab.bounding_box(css("main")), tab.bounding_box(css("dialog")))
  title = tab.bounding_box(css("dialog h2", text: "Why old mine plans look like lace"))
  answer = tab.bounding_boxes(css("dialog p"))[0]
  0 <= frame.y <= title.y and answer.y + 24 <= min(frame.y + frame.height, window.height)
}

test "on a phone, the label opens at its answer" {
  set_time_limit(8m)
  tab = open_mine()
  tab.resize(375, 667)
  tab.tap("Why lace?")
  expect is_at_top(tab)
}

type Way = tap | click | key

fn open_label(tab: BrowserTab, way: Way) {
  match way {
    :tap => tab.tap("Why lace?")
    :click => tab.click("Why lace?")
    :key => tab.press("?")
  }
}

test "in any window and by any way, the label opens at its top, wherever it was last left" {
  set_time_limit(16m)
  tab = open_mine()
  tab.click("Pause")
  for (width, height) in [(375, 667), (320, 568), (800, 390), (568, 320), (390, 800), (1280, 800)] {
    tab.resize(width, height)
    for way in Way.all {
      open_label(tab, way)
      expect is_at_top(tab)

      // With its keys shown, it's too long for any of these windows.
      tab.click("Keys")
      tab.scroll_by(css("dialog"), 0, 5_000)
      expect not is_at_top(tab)
      tab.click("Back to the mine")

      open_label(tab, way)
      expect is_at_top(tab)
      tab.press("escape")
      expect tab.count(css("dialog")) == 0
    }
  }
}
