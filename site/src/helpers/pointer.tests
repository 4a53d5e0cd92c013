// Points at the bed, with the whole of it in view, and gives the page other input.
import shading { Vec2 }
import test_tabs { BrowserTab, css, wait }
import ./cells { center }
import ./ground { Ground, ground_in }
import ./tabs { caption, pixel_in }

pub fn point_at(tab: BrowserTab, point: Vec2) {
  (x, y) = pixel_in(tab.bounding_box(css("canvas")), point)
  tab.point_at(css("canvas"), x, y)
}

pub fn caption_at(tab: BrowserTab, point: Vec2) -> Text {
  point_at(tab, point)
  caption(tab)
}

pub fn ground_at(tab: BrowserTab, point: Vec2) -> Ground { ground_in(caption_at(tab, point)) }

pub fn expect_ground(tab: BrowserTab, ground: Ground, cells: [(Int, Int)]) {
  expect cells.filter(((x, y)) => ground_at(tab, center(x, y)) != ground) == []
}

// The button stays down until `tab.pointer_up`.
pub fn button_down(tab: BrowserTab, point: Vec2) {
  point_at(tab, point)
  tab.pointer_down()
}

pub fn click(tab: BrowserTab, point: Vec2) {
  button_down(tab, point)
  tab.pointer_up()
}

pub fn hold(tab: BrowserTab, point: Vec2, time: Duration) {
  button_down(tab, point)
  wait(time)
  tab.pointer_up()
}

// Goes from each point to the next in one move.
pub fn drag(tab: BrowserTab, route: [Vec2]) {
  button_down(tab, route[0])
  for point in route[1..] { point_at(tab, point) }
  tab.pointer_up()
}

// Drags evenly, moving on each of 30 frames a second.
pub fn drag_for(tab: BrowserTab, time: Duration, from: Vec2, to: Vec2) {
  frames = time.ms() * 30 / 1000
  tab.set_frame_rate(30)
  wait(500ms)
  button_down(tab, from)
  for frame in 1..=frames {
    wait(1s / 30)
    point_at(tab, from.mix(to, F32(frame) / F32(frames)))
  }

  tab.pointer_up()
  tab.set_frame_rate(2)
}

// The finger stays down until `tab.finger_up`.
pub fn finger_down(tab: BrowserTab, point: Vec2, finger: Int = 1) {
  (x, y) = pixel_in(tab.bounding_box(css("canvas")), point)
  tab.finger_down(css("canvas"), x, y, finger)
}

pub fn finger_move(tab: BrowserTab, point: Vec2, finger: Int = 1) {
  (x, y) = pixel_in(tab.bounding_box(css("canvas")), point)
  tab.finger_move(css("canvas"), x, y, finger)
}

pub fn tap(tab: BrowserTab, point: Vec2) {
  finger_down(tab, point)
  tab.finger_up()
}

// A short one is a tap that slips, and a long one is a drag.
pub fn swipe(tab: BrowserTab, from: Vec2, to: Vec2) {
  finger_down(tab, from)
  finger_move(tab, to)
  tab.finger_up()
}

// The fingers don't move, so the view stays as it is.
pub fn pinch(tab: BrowserTab, first: Vec2, second: Vec2) {
  finger_down(tab, first)
  finger_down(tab, second, finger: 2)
  for finger in [2, 1] { tab.finger_up(finger) }
}

pub fn press_key_at(tab: BrowserTab, point: Vec2, key: Str) {
  point_at(tab, point)
  tab.press(key)
}

pub type Input =
  | move
  | wheel
  | move_off
  | press
  | lift
  | touch
  | untouch
  | key
  | key_down_in_label
  | key_up_in_label
  | bare_click

// Give these in order. The presses are on the title, since a road would put the miners to work.
pub fn give(tab: BrowserTab, input: Input) {
  match input {
    :move => tab.hover(css("canvas"))
    :wheel => tab.scroll_by(css("canvas"), 0, -100)
    :move_off => tab.hover(css("h1"))
    :press => tab.pointer_down()
    :lift => tab.pointer_up()
    :touch => tab.finger_down(css("h1"), 20, 10)
    :untouch => tab.finger_up()
    :key => tab.press("?")
    :key_down_in_label => tab.key_down("tab")
    :key_up_in_label => tab.key_up("tab")
    :bare_click => tab.fire_event(css("dialog h2"), "click")
  }
}
