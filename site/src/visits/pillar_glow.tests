// Which cells the picture shows as required pillars. Near their shafts, bed 6355 has a pillar of
// one cell, and bed 630 has one that's five cells thick.
import test_tabs { BrowserTab, TestColor }
import ../helpers/cells { center }
import ../helpers/colors { color_at, colors_at, draw, is_uncovered }
import ../helpers/tabs { open_mine, work_and_pause }
import ../inspection { inspect }
import ../places
import ../rules/grid { Cell }
import ../world { World }

with test_tabs

const zoom = 4.0

fn open_pillars(bed: u32) -> (BrowserTab, World) {
  tab = open_mine(bed)
  twin = work_and_pause(tab, 50s, bed)
  for _ in 0..2 { tab.click("Zoom in") }
  (tab, twin)
}

// Anything from orange to pale gold, which no floor or plain rock is.
fn glows(color: TestColor) -> Bool { color.r > 190 and color.g > color.b + 40 }

test "a pillar of one cell glows, and so does the heart of a thick one" {
  set_time_limit(8m)
  is_lone = each(true, false)
  (tab, twin) = open_pillars(if is_lone { 6355 } else { 630 })
  at = if is_lone { center(228, 171) } else { center(241, 159) }
  around = grid.around(places.cell_under(at), 1)
  if is_lone {
    expect around.count(cell => twin.mine.survey.is_open(cell)) == 8
  } else {
    expect around.all(cell => twin.chart.insides.has(cell))
  }

  draw(tab)
  expect glows(color_at(tab, at, zoom))
}

test "in every look, each cell that's said to be a pillar glows, and the floor beside it doesn't" {
  set_time_limit(16m)
  (tab, twin) = open_pillars(each(6355, 630))
  survey = twin.mine.survey
  in_sight = places.cells_within(35, places.middle).filter(cell => is_uncovered(twin, cell))
  pillars = in_sight.filter(cell => inspect(survey, cell) == :pillar)

  // The picture rounds a pillar's bends, so this leaves out any floor that's tucked into one.
  floors = in_sight.filter(cell => {
    standing = grid.around(cell, 1).filter(near => not survey.is_open(near))
    survey.is_open(cell) and standing.size <= 2 and standing.any(near => survey.required[near])
  })

  expect pillars.size > 200 and floors.size > 200
  for look in ["Halls", "Roof", "Plan"] {
    tab.click(look)
    draw(tab)
    lit = pillars.filter_map(cell => match support_behind(twin, cell) {
      none => some(places.center_of(cell))
      // A support's rim is dim at its corners, and the plan gilds only what's inside it.
      some(_) if look == "Plan" => none
      some(middle) => some(places.center_of(cell).mix(places.center_of(middle), 0.3))
    })

    for k, color in colors_at(tab, lit, zoom) { expect (lit[k], glows(color)) == (lit[k], true) }
    for k, color in colors_at(tab, floors.map(places.center_of), zoom) {
      expect (floors[k], glows(color)) == (floors[k], false)
    }
  }
}

// The middle of a support that has this cell on its rim. It's none in a sliver, and deep in rock.
fn support_behind(world: World, cell: Cell) -> Cell? {
  middles = grid.around(cell, 1)
    .filter(middle => grid.around(middle, 1).all(near => not world.mine.survey.is_open(near)))
  if middles.has(cell) { none } else { middles.first() }
}
