// Which cells the picture shows as required pillars. Bed 6355 has pillars of every size near its
// shaft, from a lone cell to one that's five cells thick.
import shading { vec2 }
import test_tabs { BrowserTab, TestColor }
import ./visiting { color_of, draw, open_mine, work_and_pause }
import ./world { World }

with test_tabs

const zoom = 4.0

fn open_pillars() -> (BrowserTab, World) {
  tab = open_mine(bed: 6355)
  twin = work_and_pause(tab, 50s, bed: 6355)
  for _ in 0..2 { tab.click("Zoom in") }
  (tab, twin)
}

// Anything from orange to pale gold, which no floor or plain rock is.
fn glows(color: TestColor) -> Bool { color.r > 190 and color.g > color.b + 40 }

test "a pillar of one cell glows, and so does the heart of a thick one" {
  set_time_limit(8m)
  (tab, _) = open_pillars()
  draw(tab)
  (lone, heart) = (vec2(251.5, 163.5), vec2(216.5, 138.5))
  expect [lone, heart].map(at => glows(color_of(tab, at, zoom))) == [true, true]
}
