// Helpers for the tests that open the page. They find where things should be in the picture by
// running a twin of the page's world.
import shading { Vec2, vec2 }
import test_tabs { BrowserTab, TestColor, becomes_true, css, open_blank_tab, wait }
import ./places
import ./rules/grid { Cell }
import ./world { World }

// The column beside the picture is this many pixels wide.
const side_width = 272

// Shows the whole bed, at two pixels to a cell.
pub fn open_mine(bed: Int = 1) -> BrowserTab {
  tab = open_first_screen(bed)
  tab.press("0")
  tab
}

pub fn open_first_screen(bed: Int = 1) -> BrowserTab {
  tab = open_blank_tab()
  tab.add_gpu()
  tab.resize(side_width + 960, 600)
  tab.set_frame_rate(2)
  tab.visit("/?bed={bed}")
  tab.set_gpu_drawing(false)
  wait(2s)
  tab.resize(
    side_width + 960,
    600 + tab.bounding_box(css("footer")).height.round().to_int_clamped(),
  )
  wait(500ms)
  tab
}

// Drawing in software is slow, so it's only turned on for a look.
pub fn draw(tab: BrowserTab) {
  tab.set_gpu_drawing(true)
  wait(1s)
}

// Hurries the mine for a while and then pauses it. Returns a twin that has hauled just as much.
pub fn work_and_pause(tab: BrowserTab, time: Duration, bed: u32 = 1) -> World {
  tab.click("Hurry")
  wait(time / 5)
  tab.click("Pause")
  var twin = World(bed)
  hauled = figure(tab, 2)
  while twin.mine.hauled < hauled and not twin.crew.faces.is_empty() { twin.run(0.02) }
  twin
}

pub fn finish_mine(tab: BrowserTab) {
  tab.click("Hurry")
  expect becomes_true(3m, () => tab.has_text(css(".hint"), "The mine is worked out"))
}

pub fn figure(tab: BrowserTab, position: Int) -> Int {
  text = tab.texts(css(".ledger dd"))[position]
  text.replace(",", "").replace(" t", "").to_int() else panic("that isn't a number")
}

// The look and the pace.
pub fn chosen(tab: BrowserTab) -> List<Text> { tab.texts(css("[aria-pressed=true]")) }

pub fn color_of(tab: BrowserTab, point: Vec2, zoom: F32 = 1) -> TestColor {
  pixel = (places.middle.mix(point, zoom) * 2).to_f64()
  tab.color_at(css("canvas"), pixel.x, pixel.y)
}

// The middles of up to six squares of cells that all pass a test, from all over the bed.
pub fn patches(reach: u8, is_wanted: fn(Cell) -> Bool) -> List<Vec2> {
  var found = List<Vec2>()
  for cell in 0..grid.cell_count {
    if is_wanted(cell) and grid.around(cell, reach).all(near => is_wanted(near)) {
      found.push(places.center_of(cell))
    }
  }

  if found.is_empty() { panic("the twin has no such place") }
  List.filled_by(6, k => found[(2 * k + 1) * found.size / 12])
}

// Whether a cell is clear of the lamps, the carts, the rings and the wheel.
pub fn is_uncovered(world: World, cell: Cell) -> Bool {
  world.crew.faces.all(face => places.distance(cell, face.lamp) > 4)
    and world.haulage.carts.all(cart => places.distance(cell, cart.at) > 1.5)
    and world.refusals.all(refusal => places.distance(cell, refusal.at) > refusal.span + 1)
    and places.distance(cell, places.middle) > 5
}

pub fn is_dark(color: TestColor) -> Bool { color.r < 60 and color.g < 50 and color.b < 70 }

pub fn is_white(color: TestColor) -> Bool { color.r > 190 and color.g > 170 and color.b > 170 }

pub fn is_rose(color: TestColor) -> Bool {
  color.r > 130 and color.r > color.g + 40 and color.b > color.g
}

pub fn is_amber(color: TestColor) -> Bool {
  color.r > 230 and color.g > 150 and color.b < color.g - 25
}

pub fn is_blue(color: TestColor) -> Bool { color.b > 200 and color.b > color.r + 15 }

// A cave-in's brown stones, its dark cracks and its red edge. Rose has more blue than green in it.
pub fn is_rubble(color: TestColor) -> Bool { color.r > color.g + 15 and color.b <= color.g < 135 }

pub fn is_red(color: TestColor) -> Bool { color.r > 200 and color.b <= color.g < 100 }

pub fn point_at(tab: BrowserTab, point: Vec2) {
  tab.point_at(css("canvas"), F64(point.x * 2), F64(point.y * 2))
}

pub fn caption_at(tab: BrowserTab, x: Int, y: Int) -> Text {
  point_at(tab, vec2(F32(x), F32(y)) + 0.5)
  wait(500ms)
  tab.texts(css(".hint"))[0]
}

pub fn wait_for_miners(tab: BrowserTab) {
  wait(500ms)
  expect becomes_true(14s, () => figure(tab, 0) == 0)
}

pub type Ground = floor | wall | unseen

pub fn expect_ground(tab: BrowserTab, ground: Ground, cells: [(Int, Int)]) {
  words = match ground {
    :floor => "This roof is"
    :wall => "This wall is"
    :unseen => "The mine is worked out"
  }

  expect cells.filter(((x, y)) => not caption_at(tab, x, y).starts_with(words)) == []
}

pub fn click(tab: BrowserTab, x: Int, y: Int) {
  point_at(tab, vec2(F32(x), F32(y)) + 0.5)
  tab.pointer_down()
  tab.pointer_up()
}

// The trial's words, on the next frame.
pub fn trial_words(tab: BrowserTab) -> Text {
  wait(500ms)
  tab.texts(css(".trial p"))[0]
}

pub type Input =
  | move
  | wheel
  | move_off
  | press
  | lift
  | touch
  | untouch
  | key
  | key_down_in_label
  | key_up_in_label
  | bare_click

// Give these in order. The presses are on the title, since a road would put the miners to work.
pub fn give(tab: BrowserTab, input: Input) {
  match input {
    :move => tab.hover(css("canvas"))
    :wheel => tab.scroll_by(css("canvas"), 0, -100)
    :move_off => tab.hover(css("h1"))
    :press => tab.pointer_down()
    :lift => tab.pointer_up()
    :touch => tab.finger_down(css("h1"), 20, 10)
    :untouch => tab.finger_up()
    :key => tab.press("?")
    :key_down_in_label => tab.key_down("tab")
    :key_up_in_label => tab.key_up("tab")
    :bare_click => tab.fire_event(css("dialog h2"), "click")
  }
}
