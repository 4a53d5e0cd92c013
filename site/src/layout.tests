// Where the page puts its words and buttons, in windows of many shapes.
import shading { Vec2 }
import test_tabs { BoundingBox, BrowserTab, css, wait }
import ./places
import ./rules/grid { Cell }
import ./visiting { draw, finish_mine, is_white, open_first_screen, patches }
import ./world { World }

with test_tabs

const panels = css("main > header, h1, .hint, .legend, .zoomable-buttons")

test "nothing hides the finished plan of bed 7" {
  set_time_limit(8m)
  tab = open_first_screen(bed: 7)
  resize(tab, 1280, 800)
  finish_mine(tab)
  tab.click("Pause")
  expect bed_box(tab).width >= 950

  var twin = World(7)
  twin.run(600)
  survey = twin.mine.survey
  cut = List.filled_by(grid.cell_count, cell => cell).filter(cell => survey.is_open(cell))
  for (width, height) in [(1920, 1080), (390, 800), (1280, 800)] {
    resize(tab, width, height)
    bed = bed_box(tab)
    for panel in tab.bounding_boxes(panels) {
      expect cut.count(cell => cell_box(bed, cell).overlaps(panel)) == 0
    }
  }

  // The galleries at the top left are drawn just where they were looked for.
  draw(tab)
  corner =
    patches(1, cell => survey.is_open(cell) and grid.column(cell) < 110 and grid.row(cell) < 52)
  for at in corner {
    (x, y) = in_canvas(tab, at)
    expect is_white(tab.color_at(css("canvas"), x, y))
  }
}

fn resize(tab: BrowserTab, width: Int, height: Int) {
  tab.resize(width, height)
  wait(500ms)
}

// Where the whole bed is drawn, which is as large as will fit in the middle of the canvas.
fn bed_box(tab: BrowserTab) -> BoundingBox {
  expect tab.is_disabled("Zoom out")
  canvas = tab.bounding_box(css("canvas"))
  width = min(canvas.width, canvas.height * 480 / 300)
  height = width * 300 / 480
  (x, y) = (canvas.x + (canvas.width - width) / 2, canvas.y + (canvas.height - height) / 2)
  BoundingBox { x, y, width, height }
}

fn cell_box(bed: BoundingBox, cell: Cell) -> BoundingBox {
  side = bed.width / 480
  (x, y) = (bed.x + F64(grid.column(cell)) * side, bed.y + F64(grid.row(cell)) * side)
  BoundingBox { x, y, width: side, height: side }
}

fn in_canvas(tab: BrowserTab, point: Vec2) -> (F64, F64) {
  (bed, canvas) = (bed_box(tab), tab.bounding_box(css("canvas")))
  pixel = point.to_f64() * (bed.width / 480)
  (bed.x - canvas.x + pixel.x, bed.y - canvas.y + pixel.y)
}
