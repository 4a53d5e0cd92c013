// Points at the bed, with the whole of it in view, and gives the page other input.
import shading { Vec2 }
import test_tabs { BrowserTab, css }
import ./cells { center }
import ./ground { Ground, ground_in }
import ./tabs { caption, pixel_of }

pub fn point_at(tab: BrowserTab, point: Vec2) {
  (x, y) = pixel_of(tab, point)
  tab.point_at(css("canvas"), x, y)
}

pub fn caption_at(tab: BrowserTab, point: Vec2) -> Text {
  point_at(tab, point)
  caption(tab)
}

pub fn ground_at(tab: BrowserTab, point: Vec2) -> Ground { ground_in(caption_at(tab, point)) }

pub fn expect_ground(tab: BrowserTab, ground: Ground, cells: [(Int, Int)]) {
  expect cells.filter(((x, y)) => ground_at(tab, center(x, y)) != ground) == []
}

pub fn click(tab: BrowserTab, point: Vec2) {
  point_at(tab, point)
  tab.pointer_down()
  tab.pointer_up()
}

pub type Input =
  | move
  | wheel
  | move_off
  | press
  | lift
  | touch
  | untouch
  | key
  | key_down_in_label
  | key_up_in_label
  | bare_click

// Give these in order. The presses are on the title, since a road would put the miners to work.
pub fn give(tab: BrowserTab, input: Input) {
  match input {
    :move => tab.hover(css("canvas"))
    :wheel => tab.scroll_by(css("canvas"), 0, -100)
    :move_off => tab.hover(css("h1"))
    :press => tab.pointer_down()
    :lift => tab.pointer_up()
    :touch => tab.finger_down(css("h1"), 20, 10)
    :untouch => tab.finger_up()
    :key => tab.press("?")
    :key_down_in_label => tab.key_down("tab")
    :key_up_in_label => tab.key_up("tab")
    :bare_click => tab.fire_event(css("dialog h2"), "click")
  }
}
