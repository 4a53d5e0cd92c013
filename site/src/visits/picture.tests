// What the picture shows of a mine in each look, and what the legend says of it.
import shading { Vec2, vec2 }
import test_tabs { BrowserTab, TestColor, css, wait }
import ../helpers/colors {
  color_at, draw, is_amber, is_blue, is_dark, is_red, is_rose, is_rubble, is_white, patches,
}
import ../helpers/tabs { open_mine, work_and_pause }
import ../picture/crystals
import ../places
import ../rules/grid
import ../rules/survey { Survey }
import ../world { Refusal, World }

with test_tabs

test "the picture has white galleries, rose halls, glowing pillars and dark rock" {
  set_time_limit(8m)
  tab = open_mine()
  twin = work_and_pause(tab, 150s)
  survey = twin.mine.survey
  draw(tab)

  // A lamp, a cart or a glint may happen to be on a floor, so one of each kind is let off.
  lean = patches(1, cell => survey.is_open(cell) and survey.seen[cell]?.salt == 12)
  rich = patches(2, cell => survey.is_open(cell) and survey.seen[cell]?.salt == 25)
  expect lean.count(at => is_white(color_at(tab, at))) >= 5
  expect rich.count(at => is_rose(color_at(tab, at))) >= 5

  for at in pillars(twin) { expect is_amber(color_at(tab, at)) }
  for at in patches(6, cell => survey.seen[cell] is none) { expect is_dark(color_at(tab, at)) }
}

// A gang that's still at work on a pillar may cover it with their lamp, so those are left out.
fn pillars(twin: World) -> List<Vec2> {
  patches(0, cell => {
    grid.around(cell, 1).count(near => twin.mine.survey.required[near]) == 8
      and twin.crew.faces.all(face => places.distance(cell, face.lamp) > 4)
  })
}

test "the roof's look shows strain, and the plan is white on rose" {
  set_time_limit(8m)
  tab = open_mine()
  twin = work_and_pause(tab, 90s)
  survey = twin.mine.survey
  expect tab.texts(css(".legend li"))
    == ["Rich salt", "Lean salt", "Barren marl", "Required pillar", "Working face", "Would cave in"]

  tab.click("Roof")
  draw(tab)
  expect tab.is_visible("At its limit")
  strained = patches(1, cell => strain_of(survey, cell) > 0.7)
  easy = patches(1, cell => 0 < strain_of(survey, cell) < 0.45)
  expect strained.count(at => color_at(tab, at).r > 220) >= 5
  expect easy.map(at => color_at(tab, at)).count(color => color.r < 110 < color.b) >= 5

  // Only a roof that's at its limit pales from pink toward white.
  at_limit = patches(0, cell => strain_of(survey, cell) == 1)
  stretched = patches(1, cell => 0.55 < strain_of(survey, cell) < 0.85)
  expect at_limit.count(at => is_white(color_at(tab, at))) >= 5
  expect stretched.count(at => is_rose(color_at(tab, at))) >= 5
  for at in pillars(twin) { expect is_amber(color_at(tab, at)) }

  tab.click("Plan")
  draw(tab)
  expect tab.is_visible("Left standing")
  expect strained.count(at => is_white(color_at(tab, at))) >= 5
  for at in pillars(twin) { expect is_amber(color_at(tab, at)) }
  for at in [vec2(120, 150), vec2(370, 100)] { expect is_rose(color_at(tab, at)) }
}

fn strain_of(survey: Survey, cell: grid.Cell) -> F64 {
  bay = survey.roof.bays[cell] else return 0
  F64(grid.distance_squared(cell, bay.support)).sqrt() / F64(bay.span)
}

test "each key in the legend has the kind of color that the picture is tested for" {
  set_time_limit(8m)
  tab = open_mine()
  expect is_rose(key_color(tab, "Rich salt")) and is_white(key_color(tab, "Lean salt"))
  expect is_amber(key_color(tab, "Required pillar")) and is_blue(key_color(tab, "Working face"))
  expect is_rubble(key_color(tab, "Would cave in"))
  expect is_red(key_color(tab, "Would cave in", is_edge: true))
  marl = key_color(tab, "Barren marl")
  expect 85 < marl.r < marl.b < 170

  tab.click("Roof")
  easy = key_color(tab, "Roof near support")
  expect easy.r < 110 < easy.b
  expect is_rose(key_color(tab, "Far from support")) and is_white(key_color(tab, "At its limit"))

  tab.click("Plan")
  expect is_white(key_color(tab, "Cut away")) and is_rose(key_color(tab, "Left standing"))
}

fn key_color(tab: BrowserTab, label: Str, is_edge: Bool = false) -> TestColor {
  position = tab.texts(css(".legend li")).find(label) else panic("the legend has no such key")
  style = tab.attribute(css(".legend li:nth-child({position + 1}) span"), "style")
    else panic("the key has no color")
  numbers = style
    .replace("(", ",")
    .replace(")", ",")
    .split(',')
    .list()
    .filter_map(part => part.trim().to_int())
  first = if is_edge { 3 } else { 0 }
  TestColor { r: numbers[first], g: numbers[first + 1], b: numbers[first + 2] }
}

test "each working face has a lamp" {
  set_time_limit(8m)
  tab = open_mine()
  twin = work_and_pause(tab, 30s)
  draw(tab)
  for face in twin.crew.faces[..20] { expect is_blue(color_at(tab, face.lamp)) }
}

test "carts run over the floor to a wheel at the shaft" {
  set_time_limit(8m)
  tab = open_mine()
  twin = work_and_pause(tab, 60s)
  for _ in 0..3 { tab.click("Zoom in") }
  draw(tab)

  // Each has a heap of white salt, with dark sides.
  in_sight = twin.haulage.carts.filter(cart => 5 < (cart.at - places.middle).length() < 18)
  alone = in_sight.filter(
    cart => twin.haulage.carts.count(other => (other.at - cart.at).length() < 1.5) == 1
  )
  expect alone.size >= 3
  for cart in alone {
    side = cart.at + cart.forward.normalize_or_zero().perpendicular() * 0.38
    expect is_white(color_at(tab, cart.at, zoom: 8)) and is_dark(color_at(tab, side, zoom: 8))
  }

  expect is_amber(color_at(tab, places.center_of(twin.mine.shaft), zoom: 8))
}

test "a gold ring spreads from a new pillar" {
  set_time_limit(8m)
  tab = open_mine()
  var young = List<Refusal>()
  for _ in 0..10 {
    young = work_and_pause(tab, 20s).refusals.filter(refusal => 0.3 < refusal.age < 0.8)
    if not young.is_empty() { break }
  }

  draw(tab)
  expect not young.is_empty()
  for refusal in young {
    ring = List.filled_by(8, k => refusal.at + shading.direction(F32(k) * 0.785) * refusal.radius())
    expect ring.map(at => color_at(tab, at)).count(color => color.g > color.b) >= 5
  }
}

test "the halls glitter, in different places from moment to moment" {
  set_time_limit(8m)
  tab = open_mine()
  survey = work_and_pause(tab, 60s).mine.survey
  for _ in 0..2 { tab.click("Zoom in") }
  floor = places.cells_within(30, places.middle)
    .filter(cell => survey.is_open(cell) and survey.seen[cell]?.salt == 25)
  stars =
    List.filled_by(60, k => crystals.glint_near(places.center_of(floor[k * floor.size / 60])).0)
  draw(tab)
  shining = stars.filter(at => is_white(color_at(tab, at, zoom: 4)))
  wait(1s)
  expect shining.count(at => is_rose(color_at(tab, at, zoom: 4))) >= 3
}
