// Where the museum's label opens.
import test_tabs { BrowserTab, css, wait }
import ./visiting { open_mine }

with test_tabs

// Whether the title and the first line under it are in the label's frame, and in the window.
fn is_at_top(tab: BrowserTab) -> Bool {
  wait(500ms)
  (window, frame) = (tab.bounding_box(css("main")), tab.bounding_box(css("dialog")))
  title = tab.bounding_box(css("dialog h2", text: "Why old mine plans look like lace"))
  answer = tab.bounding_boxes(css("dialog p"))[0]
  0 <= frame.y <= title.y and answer.y + 24 <= min(frame.y + frame.height, window.height)
}

test "on a phone, the label opens at its answer" {
  set_time_limit(8m)
  tab = open_mine()
  tab.resize(375, 667)
  tab.tap("Why lace?")
  expect is_at_top(tab)
}
