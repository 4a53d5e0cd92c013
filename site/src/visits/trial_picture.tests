// How the picture shows a trial.
import shading { Vec2, vec2 }
import test_tabs { BrowserTab, TestColor, css, wait }
import ../helpers/cells { center }
import ../helpers/colors {
  color_at, colors_at, draw, is_amber, is_red, is_rubble, is_uncovered, is_white,
}
import ../helpers/pointer { click, point_at }
import ../helpers/tabs { finish_mine, open_mine, work_and_pause }
import ../places
import ../rules/grid
import ../trial { Trial }
import ../world { World }

with test_tabs

// Takes the lantern and its ring out of the picture, and gives a fall its second.
fn watch(tab: BrowserTab) {
  tab.hover(css("h1"))
  wait(500ms)
  draw(tab)
  tab.set_gpu_drawing(false)
}

fn row_of_colors(tab: BrowserTab) -> List<TestColor> {
  List.filled_by(12, k => color_at(tab, center(234 + k, 137)))
}

test "in each look, a taken pillar goes out and its roof caves in, until it's put back" {
  set_time_limit(64m)
  tab = open_mine(bed: 12)
  finish_mine(tab)
  tab.click("Pause")
  for look in ["Halls", "Roof", "Plan"] {
    tab.click(look)
    for _ in 0..2 { watch(tab) }
    before = row_of_colors(tab)
    expect is_amber(color_at(tab, center(240, 137))) and not before.any(is_rubble)

    click(tab, center(240, 137))
    watch(tab)
    expect is_rubble(color_at(tab, center(238, 137))) and is_rubble(color_at(tab, center(240, 137)))
    expect not is_rubble(color_at(tab, center(236, 137)))
      and not is_rubble(color_at(tab, center(243, 137)))
    expect not row_of_colors(tab).any(is_amber) and is_amber(color_at(tab, center(232, 137)))

    click(tab, center(239, 135))
    for _ in 0..2 { watch(tab) }
    after = row_of_colors(tab)
    expect is_amber(color_at(tab, center(240, 137))) and not after.any(is_rubble)

    // The halls glitter, so they're never quite the same twice.
    expect look == "Halls" or after == before
  }

  for x in [232, 240] { click(tab, center(x, 137)) }
  watch(tab)
  expect is_rubble(color_at(tab, center(236, 137)))

  // The smallest fall is two cells, so it's given a ring.
  tab.click("Put back")
  expect red_rays(tab, vec2(409, 132.5)) == 0
  click(tab, center(410, 128))
  watch(tab)
  expect is_rubble(color_at(tab, center(408, 132))) and is_rubble(color_at(tab, center(409, 132)))
  expect red_rays(tab, vec2(409, 132.5)) == 8
}

// How many of eight rays from a point meet red, from 8 to 16 pixels out.
fn red_rays(tab: BrowserTab, from: Vec2) -> Int {
  List
    .filled_by(8, k => shading.direction(F32(k) * 0.785))
    .count(
      way => List
        .filled_by(8, k => from + way * (4 + F32(k) / 2))
        .any(at => is_red(color_at(tab, at)))
    )
}

const zoom = 4.0

test "in each look, just the cells that would fall are rubble, and each taken pillar has an outline" {
  set_time_limit(32m)
  tab = open_mine(bed: 12)
  twin = work_and_pause(tab, 30s, bed: 12)
  trial = Trial().after(twin.mine.survey, :take_all)
  for button in ["Take all", "Zoom in", "Zoom in"] { tab.click(button) }
  in_sight = places.cells_within(24, places.middle).filter(cell => is_clear(twin, trial, cell))
  expect in_sight.count(cell => trial.falling.has(cell)) > 500
  expect in_sight.count(cell => twin.mine.survey.is_open(cell) and not trial.falling.has(cell))
    > 200
  floors = in_sight.filter(cell => trial.falling.has(cell) and not trial.taken.has(cell))
  deep = floors.filter(cell => grid.around(cell, 1).all(near => trial.falling.has(near)))[..12]
  edges = floors
    .filter(cell => not trial.falling.has(cell - 1))
    .map(cell => places.center_of(cell) - vec2(0.35, 0))[..12]
  for look in ["Halls", "Roof", "Plan"] {
    tab.click(look)
    watch(tab)
    for k, color in colors_at(tab, in_sight.map(places.center_of), zoom) {
      cell = in_sight[k]
      expect (cell, is_rubble(color)) == (cell, trial.falling.has(cell)) and not is_amber(color)
    }

    for rim in [
      vec2(239.05, 137.5), vec2(241.95, 137.5), vec2(240.5, 135.05), vec2(240.5, 139.95),
    ] {
      expect is_white(color_at(tab, rim, zoom))
    }

    // It's brown within, and has a red line just inside its edge.
    expect deep.all(cell => color_at(tab, places.center_of(cell), zoom).r < 180)
    expect edges.count(at => is_red(color_at(tab, at, zoom))) >= 8
  }
}

// Whether a cell is clear of what's drawn over a cave-in, such as the ring round a very small one.
fn is_clear(world: World, trial: Trial, cell: grid.Cell) -> Bool {
  is_uncovered(world, cell)
    and trial.falling.all(
      other => grid.distance_squared(cell, other) > 9
        or grid.around(other, 1).count(near => trial.falling.has(near)) > 1
    )
}

test "a roof cracks and then comes down, within a second, while the mine is paused" {
  set_time_limit(8m)
  tab = open_mine(bed: 12)
  for button in ["Pause", "Zoom in", "Zoom in"] { tab.click(button) }
  roof = List.filled_by(40, k => vec2(238.5, 135 + F32(k) / 8))
  tab.set_frame_rate(10)
  point_at(tab, places.middle.mix(center(240, 137), zoom))
  for key in ["t", "escape"] { tab.press(key) }

  var fallen = List<Int>()
  for _ in 0..3 {
    wait(200ms)
    tab.set_gpu_drawing(true)
    wait(if fallen.is_empty() { 200ms } else { 100ms })
    tab.set_gpu_drawing(false)
    fallen.push(roof.count(at => is_rubble(color_at(tab, at, zoom))))
  }

  expect 0 < fallen[0] < 20 and fallen[2] == 40
}
