// Opens the page, runs its mine and reads its words.
import shading { Vec2 }
import test_tabs { BoundingBox, BrowserTab, becomes_true, css, open_blank_tab, wait }
import ../places
import ../world { World }

// The column beside the picture is this many pixels wide.
const side_width = 272

// Shows the whole bed, at two pixels to a cell.
pub fn open_mine(bed: Int = 1) -> BrowserTab {
  tab = open_first_screen(bed)
  tab.press("0")
  tab
}

pub fn open_first_screen(bed: Int = 1) -> BrowserTab {
  tab = open_blank_tab()
  tab.add_gpu()
  tab.resize(side_width + 960, 600)
  tab.set_frame_rate(2)
  tab.visit("/?bed={bed}")
  tab.set_gpu_drawing(false)
  wait(2s)
  tab.resize(
    side_width + 960,
    600 + tab.bounding_box(css("footer")).height.round().to_int_clamped(),
  )
  wait(500ms)
  tab
}

pub fn window_size(tab: BrowserTab) -> (Int, Int) {
  window = tab.bounding_box(css("main"))
  (window.width.to_int_clamped(), window.height.round().to_int_clamped())
}

// Shows 25 rows of rock above the bed, and as many below it.
pub fn make_window_taller(tab: BrowserTab) {
  (width, height) = window_size(tab)
  tab.resize(width, height + 100)
}

// Where a point is in the canvas, when the whole bed is as large as will fit in the middle of it.
pub fn pixel_in(canvas: BoundingBox, point: Vec2) -> (F64, F64) {
  (width, height) = (canvas.width.round(), canvas.height.round())
  offset = (point.to_f64() - places.middle.to_f64()) * min(width / 480, height / 300)
  (width / 2 + offset.x, height / 2 + offset.y)
}

// Hurries the mine for a while and then pauses it. Returns a twin that has got just as far.
pub fn work_and_pause(tab: BrowserTab, time: Duration, bed: u32 = 1) -> World {
  tab.click("Hurry")
  wait(time / 5)
  tab.click("Pause")
  var twin = World(bed)
  catch_up(edit twin, tab)
  twin
}

// A twin is a test's own copy of the page's world, which says where things should be. This runs
// one for some seconds at a time, until it has hauled and been refused as much as the page's.
pub fn catch_up(edit twin: World, tab: BrowserTab, seconds: F64 = 0.02) {
  (refused, hauled) = (figure(tab, 1), figure(tab, 2))
  while twin.mine.hauled < hauled or twin.figures().refused < refused {
    if twin.is_worked_out() { panic("the twin can't get as far as the page") }
    twin.run(seconds)
  }
}

pub fn finish_mine(tab: BrowserTab) {
  tab.click("Hurry")
  expect becomes_true(3m, () => tab.has_text(css(".hint"), "The mine is worked out"))
}

pub fn wait_for_miners(tab: BrowserTab, within: Duration = 14s) {
  wait(500ms)
  expect becomes_true(within, () => figure(tab, 0) == 0)
}

// The ledger has the working faces, the cuts refused, and the salt hauled, left and in all.
pub fn ledger(tab: BrowserTab) -> List<Text> { tab.texts(css(".ledger dd")) }

pub fn figure(tab: BrowserTab, position: Int) -> Int {
  text = ledger(tab)[position]
  text.replace(",", "").replace(" t", "").to_int() else panic("that isn't a number")
}

// The look and the pace.
pub fn chosen(tab: BrowserTab) -> List<Text> { tab.texts(css("[aria-pressed=true]")) }

// The caption, on the next frame.
pub fn caption(tab: BrowserTab) -> Text {
  wait(500ms)
  tab.texts(css(".hint"))[0]
}

// The trial's words, on the next frame.
pub fn trial_words(tab: BrowserTab) -> Text {
  wait(500ms)
  tab.texts(css(".trial p"))[0]
}
