// Where the page puts its words and buttons, in windows of many shapes.
import shading { Vec2, vec2 }
import test_tabs { BoundingBox, BrowserTab, css, wait }
import ../helpers/cells { center }
import ../helpers/colors { color_at, draw, is_dark, is_rock, is_rose, is_white, patches }
import ../helpers/ground { Ground }
import ../helpers/pointer { click, ground_at }
import ../helpers/tabs { finish_mine, open_first_screen, open_mine, trial_words, work_and_pause }
import ../helpers/worlds { worked_out }
import ../rules/grid { Cell }
import ../rules/survey { Survey }

with test_tabs

const panels = css("main > header, .trial, .legend, .zoomable-buttons, main > footer")

test "nothing hides the finished plan of bed 7" {
  set_time_limit(8m)
  tab = open_first_screen(bed: 7)
  resize(tab, 1280, 800)
  finish_mine(tab)
  tab.click("Pause")
  expect bed_box(tab).width >= 950

  survey = worked_out(7).mine.survey
  cut = List.filled_by(grid.cell_count, cell => cell).filter(cell => survey.is_open(cell))
  for (width, height) in [(1920, 1080), (390, 800), (1280, 800)] {
    resize(tab, width, height)
    bed = bed_box(tab)
    for panel in tab.bounding_boxes(panels) {
      expect cut.count(cell => cell_box(bed, cell).overlaps(panel)) == 0
    }

    expect_clear_and_still(tab, survey, width, height, over_rock: :missed)
  }

  // The galleries at the top left are drawn just where they were looked for.
  draw(tab)
  corner =
    patches(1, cell => survey.is_open(cell) and grid.column(cell) < 110 and grid.row(cell) < 52)
  for at in corner { expect is_white(color_at(tab, at)) }
}

test "in a window of any shape, the whole bed is clear, and stays put as the words change" {
  set_time_limit(32m)
  tab = open_mine()
  survey = work_and_pause(tab, 30s).mine.survey
  var windows: List<(Int, Int)> = [(320, 568), (390, 800), (568, 320), (667, 375), (800, 390)]
  for width in [600, 820, 1024, 1280, 2560] {
    for height in [480, 720, 800, 1440] { windows.push((width, height)) }
  }

  for (width, height) in windows {
    resize(tab, width, height)
    expect_clear_and_still(tab, survey, width, height, over_rock: :unseen)
  }
}

test "the longest words of a trial fit any window, and don't move the picture or the buttons" {
  set_time_limit(16m)
  tab = open_mine(bed: 12)
  finish_mine(tab)
  for (width, height) in [
    (320, 568), (800, 390), (1280, 800), (390, 800), (421, 800), (568, 320), (600, 480), (601, 900),
    (721, 400), (721, 401), (721, 561), (841, 560), (2560, 1440),
  ] {
    resize(tab, width, height)
    window = BoundingBox { x: 0, y: 0, width: F64(width), height: F64(height) }
    (bed, buttons) = (bed_box(tab), tab.bounding_boxes(css(".trial button")))
    for (button, words) in [("Take all", "Without 347 pillars"), ("Put back", "What if")] {
      tab.click(button)
      expect trial_words(tab).starts_with(words)
      expect_clear(tab, window, bed)
      if button == "Take all" {
        // This lights the lantern over the shaft, for the longest caption too.
        for key in ["d", "a"] { tab.press(key) }
        wait(500ms)
        expect tab.has_text(css(".hint"), "In your trial, it would fall.")
        expect_clear(tab, window, bed)
        tab.press("escape")
      }

      expect buttons.size == 2 and tab.bounding_boxes(css(".trial button")) == buttons
    }
  }
}

test "no line of a trial's words ends between a number and its unit" {
  set_time_limit(16m)
  tab = open_mine(bed: 12)
  finish_mine(tab)
  tab.click("Pause")
  for x in [240, 232] { click(tab, center(x, 137)) }
  expect trial_words(tab).starts_with("Without 2 pillars")
  measures = css(".trial .measure")
  expect tab.texts(measures) == ["2 pillars,", "500 t", "448 m²"]

  // The narrow windows are close enough together for a line to end at each of the words.
  narrow = List.filled_by(20, k => (320 + k * 5, 568))
  for (width, height) in narrow + [(800, 390), (1280, 800)] {
    resize(tab, width, height)
    expect tab.bounding_boxes(measures).all(box => box.height < 24)
  }
}

test "a road that reaches any edge of the bed stops there, in every look and in words" {
  set_time_limit(24m)
  tab = open_mine()
  for (width, height, edge, outward) in [
    (1232, 873, center(240, 0), vec2(0, -1)),
    (1232, 873, center(240, 299), vec2(0, 1)),
    (1432, 673, center(0, 150), vec2(-1, 0)),
    (1432, 673, center(479, 150), vec2(1, 0)),
  ] {
    resize(tab, width, height)
    dig_out_to(tab, edge)
    expect tab.is_disabled("Zoom out")
    beyond = [edge + outward * 6, edge + outward * 30]
    for look in ["Halls", "Roof", "Plan"] {
      tab.click(look)
      draw(tab)
      road = color_at(tab, edge)
      expect if look == "Plan" { not is_rose(road) } else { not is_dark(road) }
      for at in beyond { expect is_rock(color_at(tab, at), look) }
      tab.set_gpu_drawing(false)
    }

    for at in beyond[..] + [edge + outward] { expect ground_at(tab, at) == :off_the_bed }
  }
}

fn dig_out_to(tab: BrowserTab, edge: Vec2) {
  tab.click("Hurry")
  expect ground_at(tab, edge) == :unseen
  click(tab, edge)
  wait(6s)
  expect ground_at(tab, edge) == :floor
  tab.click("Pause")
}

// Goes through the looks, which have different legends, and points at a different kind of place in
// each. `over_rock` is what the caption should make of unseen rock.
fn expect_clear_and_still(
  tab: BrowserTab,
  survey: Survey,
  width: Int,
  height: Int,
  over_rock: Ground,
) {
  window = BoundingBox { x: 0, y: 0, width: F64(width), height: F64(height) }
  bed = bed_box(tab)
  floor = patches(2, cell => survey.is_open(cell))[0]
  pillar = patches(0, cell => grid.around(cell, 1).count(near => survey.required[near]) == 8)[0]
  for (look, at, ground) in [
    ("Halls", floor, Ground.floor),
    ("Roof", pillar, Ground.pillar),
    ("Plan", vec2(10, 150), over_rock),
  ] {
    tab.click(look)
    wait(500ms)
    expect_clear(tab, window, bed)

    expect ground_at(tab, at) == ground
    expect_clear(tab, window, bed)
  }
}

// A visitor can lead a road anywhere, so all of the bed has to be clear.
fn expect_clear(tab: BrowserTab, window: BoundingBox, bed: BoundingBox) {
  expect bed_box(tab) == bed
  parts = tab.bounding_boxes(panels) + [bed]
  expect parts.size == 6 and tab.is_visible("Halls in the Salt")
  for k, part in parts {
    expect encloses(window, part)
    for other in parts[..k] { expect not part.overlaps(other) }
  }

  header = tab.bounding_box(css("main > header"))
  for words in tab.bounding_boxes(css("main > header > *")) { expect encloses(header, words) }
  trial = tab.bounding_box(css(".trial"))
  for part in tab.bounding_boxes(css(".trial span, .trial button")) { expect encloses(trial, part) }
  expect not tab.overflows_horizontally(css("html, main, main > *"))
}

// Edges are compared to the nearest pixel.
fn encloses(outer: BoundingBox, inner: BoundingBox) -> Bool {
  (left, top) = (inner.x - outer.x, inner.y - outer.y)
  margins = [left, top, outer.width - inner.width - left, outer.height - inner.height - top]
  margins.all(margin => margin > -0.5)
}

fn resize(tab: BrowserTab, width: Int, height: Int) {
  tab.resize(width, height)
  wait(500ms)
}

// Where the whole bed is drawn, which is as large as will fit in the middle of the canvas.
fn bed_box(tab: BrowserTab) -> BoundingBox {
  expect tab.is_disabled("Zoom out")
  canvas = tab.bounding_box(css("canvas"))
  width = min(canvas.width, canvas.height * 480 / 300)
  height = width * 300 / 480
  (x, y) = (canvas.x + (canvas.width - width) / 2, canvas.y + (canvas.height - height) / 2)
  BoundingBox { x, y, width, height }
}

fn cell_box(bed: BoundingBox, cell: Cell) -> BoundingBox {
  side = bed.width / 480
  (x, y) = (bed.x + F64(grid.column(cell)) * side, bed.y + F64(grid.row(cell)) * side)
  BoundingBox { x, y, width: side, height: side }
}
