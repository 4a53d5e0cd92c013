// Looks at the page's picture.
import shading { Vec2 }
import test_tabs { BrowserTab, TestColor, css, wait }
import ../places
import ../rules/grid { Cell }
import ../world { World }
import ./tabs { pixel_in }

// Drawing in software is slow, so it's only turned on for a look.
pub fn draw(tab: BrowserTab) {
  tab.set_gpu_drawing(true)
  wait(1s)
}

// `zoom` is how much closer the view is than the whole bed, about its middle.
pub fn color_at(tab: BrowserTab, point: Vec2, zoom: F32 = 1) -> TestColor {
  colors_at(tab, [point], zoom)[0]
}

// This measures the canvas only once, which halves the time for many points.
pub fn colors_at(tab: BrowserTab, points: [Vec2], zoom: F32 = 1) -> List<TestColor> {
  canvas = tab.bounding_box(css("canvas"))
  points.map(point => {
    (x, y) = pixel_in(canvas, places.middle.mix(point, zoom))
    tab.color_at(css("canvas"), x, y)
  })
}

// The middles of up to six squares of cells that all pass a test, from all over the bed.
pub fn patches(reach: u8, is_wanted: fn(Cell) -> Bool) -> List<Vec2> {
  var found = List<Vec2>()
  for cell in 0..grid.cell_count {
    if is_wanted(cell) and grid.around(cell, reach).all(near => is_wanted(near)) {
      found.push(places.center_of(cell))
    }
  }

  if found.is_empty() { panic("the twin has no such place") }
  List.filled_by(6, k => found[(2 * k + 1) * found.size / 12])
}

// Whether a cell is clear of the lamps, the carts, the rings and the wheel.
pub fn is_uncovered(world: World, cell: Cell) -> Bool {
  world.crew.faces.all(face => places.distance(cell, face.lamp) > 4)
    and world.haulage.carts.all(cart => places.distance(cell, cart.at) > 1.5)
    and world.refusals.all(refusal => places.distance(cell, refusal.at) > refusal.span + 1)
    and places.distance(cell, places.middle) > 5
}

pub fn is_dark(color: TestColor) -> Bool { color.r < 60 and color.g < 50 and color.b < 70 }

pub fn is_white(color: TestColor) -> Bool { color.r > 190 and color.g > 170 and color.b > 170 }

pub fn is_rose(color: TestColor) -> Bool {
  color.r > 130 and color.r > color.g + 40 and color.b > color.g
}

pub fn is_amber(color: TestColor) -> Bool {
  color.r > 230 and color.g > 150 and color.b < color.g - 25
}

pub fn is_blue(color: TestColor) -> Bool { color.b > 200 and color.b > color.r + 15 }

// A cave-in's brown stones, its dark cracks and its red edge. Rose has more blue than green in it.
pub fn is_rubble(color: TestColor) -> Bool { color.r > color.g + 15 and color.b <= color.g < 135 }

pub fn is_red(color: TestColor) -> Bool { color.r > 200 and color.b <= color.g < 100 }

// The plan's paper is a deeper rose than the wash on its halls.
pub fn is_rock(color: TestColor, look: Str) -> Bool {
  if look == "Plan" { is_rose(color) and color.r < 180 } else { is_dark(color) }
}
