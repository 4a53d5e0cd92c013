import shading { Vec2, vec2 }
import test_tabs { BrowserTab, TestColor, becomes_true, css, open_tab, wait }
import ./helpers/cells { center }
import ./helpers/colors {
  color_at, draw, is_amber, is_blue, is_dark, is_red, is_rose, is_rubble, is_white, patches,
}
import ./helpers/ground { ground_in }
import ./helpers/pointer {
  Input, caption_at, click, drag, finger_down, finger_move, give, ground_at, point_at, tap,
}
import ./helpers/tabs { chosen, figure, finish_mine, open_first_screen, open_mine, work_and_pause }
import ./picture/crystals
import ./places
import ./rules/grid
import ./rules/survey { Survey }
import ./world { Refusal, World }

with test_tabs

test "a browser with no GPU is told what it lacks" {
  expect open_tab("/").is_visible("This page needs WebGPU.")
}

test "the picture has white galleries, rose halls, glowing pillars and dark rock" {
  set_time_limit(8m)
  tab = open_mine()
  twin = work_and_pause(tab, 150s)
  survey = twin.mine.survey
  draw(tab)

  // A lamp, a cart or a glint may happen to be on a floor, so one of each kind is let off.
  lean = patches(1, cell => survey.is_open(cell) and survey.seen[cell]?.salt == 12)
  rich = patches(2, cell => survey.is_open(cell) and survey.seen[cell]?.salt == 25)
  expect lean.count(at => is_white(color_at(tab, at))) >= 5
  expect rich.count(at => is_rose(color_at(tab, at))) >= 5

  for at in pillars(twin) { expect is_amber(color_at(tab, at)) }
  for at in patches(6, cell => survey.seen[cell] is none) { expect is_dark(color_at(tab, at)) }
}

test "the ledger shows the mine's figures, and a total that doesn't change" {
  set_time_limit(8m)
  tab = open_mine()
  total = figure(tab, 4)
  twin = work_and_pause(tab, 90s)
  expect tab.texts(css(".ledger div")) == [
    "Working faces {twin.crew.faces.size}",
    "Cuts refused {twin.mine.survey.required.count(is_required => is_required).with_commas()}",
    "Salt hauled {twin.mine.hauled.with_commas()} t",
    "+ in the ground {(total - twin.mine.hauled).with_commas()} t",
    "= always {twin.hidden_geology().bed().sum(rock => rock.salt).with_commas()} t",
  ]
}

test "the mine can be paused and hurried" {
  set_time_limit(8m)
  tab = open_mine()
  var hauls = List<Int>()
  for pace in ["Pause", "Hurry", "Work"] {
    tab.click(pace)
    before = figure(tab, 2)
    wait(3s)
    hauls.push(figure(tab, 2) - before)
  }

  expect hauls[0] == 0 and hauls[1] > 2 * hauls[2] > 0
}

test "a new bed starts a new mine" {
  set_time_limit(8m)
  tab = open_mine()
  wait(30s)
  (hauled, total) = (figure(tab, 2), figure(tab, 4))
  tab.click("New bed")
  wait(2s)
  expect tab.is_visible("Bed no. 2") and figure(tab, 2) < hauled and figure(tab, 4) != total

  // The view is back at the shaft.
  expect tab.is_enabled("Zoom out")
}

test "the mine is still there when a lost GPU comes back" {
  set_time_limit(8m)
  tab = open_mine()
  survey = work_and_pause(tab, 90s).mine.survey
  tab.lose_gpu(1s)
  wait(5s)
  draw(tab)
  for at in patches(2, cell => survey.is_open(cell)) { expect color_at(tab, at).r > 130 }
}

test "the first screen is close to the shaft, and a button shows the whole bed" {
  set_time_limit(8m)
  tab = open_first_screen()
  draw(tab)
  expect lit_points_about_the_shaft(tab) >= 2
  tab.click("Show all")
  draw(tab)
  expect lit_points_about_the_shaft(tab) == 0
}

// Looks at eight points that are 140 pixels from the middle of the window.
fn lit_points_about_the_shaft(tab: BrowserTab) -> Int {
  ring = List.filled_by(8, k => places.middle + shading.direction(F32(k) * 0.785) * 70)
  ring.count(at => color_at(tab, at).r > 130)
}

test "each working face has a lamp" {
  set_time_limit(8m)
  tab = open_mine()
  twin = work_and_pause(tab, 30s)
  draw(tab)
  for face in twin.crew.faces[..20] { expect is_blue(color_at(tab, face.lamp)) }
}

test "carts run over the floor to a wheel at the shaft" {
  set_time_limit(8m)
  tab = open_mine()
  twin = work_and_pause(tab, 60s)
  for _ in 0..3 { tab.click("Zoom in") }
  draw(tab)

  // Each has a heap of white salt, with dark sides.
  in_sight = twin.haulage.carts.filter(cart => 5 < (cart.at - places.middle).length() < 18)
  alone = in_sight.filter(
    cart => twin.haulage.carts.count(other => (other.at - cart.at).length() < 1.5) == 1
  )
  expect alone.size >= 3
  for cart in alone {
    side = cart.at + cart.forward.normalize_or_zero().perpendicular() * 0.38
    expect is_white(color_at(tab, cart.at, zoom: 8)) and is_dark(color_at(tab, side, zoom: 8))
  }

  expect is_amber(color_at(tab, places.center_of(twin.mine.shaft), zoom: 8))
}

test "the lantern shows hidden rose salt, until the pointer leaves" {
  set_time_limit(32m)
  tab = open_mine()
  twin = work_and_pause(tab, 5s)
  bed = twin.hidden_geology().bed()
  seam = patches(4, cell => bed[cell].salt == 25 and twin.mine.survey.seen[cell] is none)[5]
  point_at(tab, seam + 3)
  draw(tab)
  expect color_at(tab, seam).r > max(75, color_at(tab, seam).g + 25)
  tab.hover("Pause")
  draw(tab)
  expect is_dark(color_at(tab, seam))

  tab.click("Plan")
  draw(tab)
  paper = color_at(tab, seam)
  point_at(tab, seam + 3)
  draw(tab)
  expect color_at(tab, seam).g > paper.g + 30
}

test "without the lantern, hidden salt has the same tint as hidden marl, in every look" {
  set_time_limit(8m)
  tab = open_mine()
  twin = work_and_pause(tab, 5s)
  (bed, seen) = (twin.hidden_geology().bed(), twin.mine.survey.seen)
  salt = patches(8, cell => bed[cell].salt == 25 and seen[cell] is none)
  marl = patches(8, cell => bed[cell].salt <= 1 and seen[cell] is none)
  for look in ["Halls", "Roof", "Plan"] {
    tab.click(look)
    draw(tab)
    expect (redness(tab, salt) - redness(tab, marl)).abs() < 0.015
  }
}

// The share of these points' color that's red. Unlike brightness, the folds and the paper's fading
// leave it alone.
fn redness(tab: BrowserTab, points: [Vec2]) -> F64 {
  colors = points.map(at => color_at(tab, at))
  F64(colors.sum(color => color.r)) / F64(colors.sum(color => color.r + color.g + color.b))
}

test "the faces hurry while the pointer rests near them" {
  set_time_limit(8m)
  var hauls = List<Int>()
  for at in [places.middle, vec2(10, 150)] {
    tab = open_mine()
    point_at(tab, at)
    before = figure(tab, 2)
    wait(10s)
    hauls.push(figure(tab, 2) - before)
    tab.close()
  }

  // The second place is out of every face's sight, and the two runs are otherwise the same.
  expect hauls[0] > hauls[1] > 0
}

test "a drag sets stakes, and the miners drive a road along them" {
  set_time_limit(8m)
  tab = open_mine()
  tab.click("Pause")
  route = [vec2(420, 60), vec2(420, 90), vec2(420, 120)]
  drag(tab, [route[0], vec2(420, 121)])
  draw(tab)
  for at in route { expect is_blue(color_at(tab, at)) }

  tab.set_gpu_drawing(false)
  tab.click("Hurry")
  wait(7s)
  draw(tab)
  for at in route {
    expect not is_dark(color_at(tab, at)) and not is_blue(color_at(tab, at))
  }

  expect is_dark(color_at(tab, vec2(60, 90)))
}

test "a click on barren ground brings a gray road" {
  set_time_limit(8m)
  tab = open_mine()
  barren = vec2(12, 200)
  expect World(1).hidden_geology().richness(barren) < 0.05
  click(tab, barren)
  tab.click("Hurry")
  wait(8s)
  draw(tab)
  road = color_at(tab, barren + vec2(1, 0))
  expect 85 < road.r < road.b < 170
}

test "a tap starts a road, and a pinch doesn't" {
  set_time_limit(8m)
  tab = open_mine()
  tab.click("Pause")
  faces = figure(tab, 0)
  finger_down(tab, vec2(300, 150))
  finger_down(tab, vec2(350, 150), finger: 2)
  finger_move(tab, vec2(400, 150), finger: 2)
  tab.finger_up(finger: 2)
  finger_move(tab, vec2(275, 150))
  tab.finger_up()
  wait(1s)
  expect figure(tab, 0) == faces and tab.is_enabled("Zoom out")
  tap(tab, vec2(300, 50))
  wait(1s)
  expect figure(tab, 0) == faces + 1
}

test "the main button starts a road, and the right button doesn't" {
  set_time_limit(8m)
  tab = open_mine()
  tab.click("Pause")
  faces = figure(tab, 0)
  point_at(tab, vec2(60, 40))
  tab.right_click(css("canvas"))
  wait(1s)
  expect figure(tab, 0) == faces
  click(tab, vec2(60, 40))
  wait(1s)
  expect figure(tab, 0) == faces + 1
}

test "the wheel zooms in" {
  set_time_limit(8m)
  tab = open_mine()
  tab.click("Pause")
  expect tab.is_disabled("Zoom out")
  for _ in 0..10 { tab.scroll_by(css("canvas"), 0, -100) }
  expect tab.is_enabled("Zoom out")
}

test "the arrow keys move the view, whichever button has the focus, unless the label is open" {
  set_time_limit(8m)
  tab = open_mine()
  tab.click("Pause")
  over_shaft = caption_at(tab, center(240, 150))
  expect ground_in(over_shaft) == :floor
  for button in ["Pause", "Roof", "Zoom in"] {
    tab.click(button)
    for key in ["0", "+", "+", "+"] { tab.press(key) }
    expect caption_at(tab, center(240, 150)) == over_shaft
    for _ in 0..10 { tab.press("right") }
    expect ground_at(tab, center(240, 150)) == :unseen
  }

  for key in ["0", "+", "+", "+", "?"] { tab.press(key) }
  for _ in 0..10 { tab.press("right") }
  tab.click("Back to the mine")
  expect caption_at(tab, center(240, 150)) == over_shaft
}

test "pointing at a hall shows its roof's span and support, in the picture and in words" {
  set_time_limit(8m)
  tab = open_mine()
  twin = work_and_pause(tab, 30s)
  expect tab.has_text(css(".hint"), "Sweep the dark to find rose salt.")
  at = patches(3, cell => twin.mine.survey.is_open(cell))[0]
  bay = twin.mine.survey.roof.bays[places.cell_under(at)] else panic("that cell is open")
  point_at(tab, at)
  draw(tab)

  support = places.center_of(bay.support)
  meters = F64((at - support).length() * 2).to_fixed(1)
  expect tab.is_visible("This roof is {meters} m from support. Its rock allows {bay.span * 2} m.")
  expect is_blue(color_at(tab, support)) and is_blue(color_at(tab, at + vec2(F32(bay.span), 0)))
  expect is_blue(color_at(tab, at)) and is_blue(color_at(tab, at.mix(support, 0.4)))
}

const must_stay = "This pillar has to stay. Click to see what would fall without it."

test "the inside of a large pillar says that it has to stay, while the mine works and after" {
  set_time_limit(8m)
  tab = open_mine(bed: 12)
  tab.click("Pause")
  tall_and_its_wall = [(240, 136), (240, 137), (240, 138), (239, 137)]
  small_and_wide = [(232, 137), (236, 146), (237, 146)]
  bent = [(246, 141), (247, 141), (248, 141), (249, 142), (249, 143)]
  for (x, y) in tall_and_its_wall[..] + small_and_wide + bent {
    expect caption_at(tab, center(x, y)) == must_stay
  }

  expect caption_at(tab, center(10, 150))
    == "No miner has seen this rock. Click, and they'll drive a road to it."

  finish_mine(tab)
  for look in ["Halls", "Roof", "Plan"] {
    tab.click(look)
    expect caption_at(tab, center(240, 137)) == must_stay
    expect caption_at(tab, center(10, 150))
      == "The mine is worked out. Can you find a pocket of salt that the miners missed?"
  }

  expect (figure(tab, 1), figure(tab, 2)) == (2_868, 996_203)
}

test "a gold ring spreads from a new pillar" {
  set_time_limit(8m)
  tab = open_mine()
  var young = List<Refusal>()
  for _ in 0..10 {
    young = work_and_pause(tab, 20s).refusals.filter(refusal => 0.3 < refusal.age < 0.8)
    if not young.is_empty() { break }
  }

  draw(tab)
  expect not young.is_empty()
  for refusal in young {
    ring = List.filled_by(8, k => refusal.at + shading.direction(F32(k) * 0.785) * refusal.radius())
    expect ring.map(at => color_at(tab, at)).count(color => color.g > color.b) >= 5
  }
}

test "the roof's look shows strain, and the plan is white on rose" {
  set_time_limit(8m)
  tab = open_mine()
  twin = work_and_pause(tab, 90s)
  survey = twin.mine.survey
  expect tab.texts(css(".legend li"))
    == ["Rich salt", "Lean salt", "Barren marl", "Required pillar", "Working face", "Would cave in"]

  tab.click("Roof")
  draw(tab)
  expect tab.is_visible("At its limit")
  strained = patches(1, cell => strain_of(survey, cell) > 0.7)
  easy = patches(1, cell => 0 < strain_of(survey, cell) < 0.45)
  expect strained.count(at => color_at(tab, at).r > 220) >= 5
  expect easy.map(at => color_at(tab, at)).count(color => color.r < 110 < color.b) >= 5

  // Only a roof that's at its limit pales from pink toward white.
  at_limit = patches(0, cell => strain_of(survey, cell) == 1)
  stretched = patches(1, cell => 0.55 < strain_of(survey, cell) < 0.85)
  expect at_limit.count(at => is_white(color_at(tab, at))) >= 5
  expect stretched.count(at => is_rose(color_at(tab, at))) >= 5
  for at in pillars(twin) { expect is_amber(color_at(tab, at)) }

  tab.click("Plan")
  draw(tab)
  expect tab.is_visible("Left standing")
  expect strained.count(at => is_white(color_at(tab, at))) >= 5
  for at in pillars(twin) { expect is_amber(color_at(tab, at)) }
  for at in [vec2(120, 150), vec2(370, 100)] { expect is_rose(color_at(tab, at)) }
}

fn strain_of(survey: Survey, cell: grid.Cell) -> F64 {
  bay = survey.roof.bays[cell] else return 0
  F64(grid.distance_squared(cell, bay.support)).sqrt() / F64(bay.span)
}

test "each key in the legend has the kind of color that the picture is tested for" {
  set_time_limit(8m)
  tab = open_mine()
  expect is_rose(key_color(tab, "Rich salt")) and is_white(key_color(tab, "Lean salt"))
  expect is_amber(key_color(tab, "Required pillar")) and is_blue(key_color(tab, "Working face"))
  expect is_rubble(key_color(tab, "Would cave in"))
  expect is_red(key_color(tab, "Would cave in", is_edge: true))
  marl = key_color(tab, "Barren marl")
  expect 85 < marl.r < marl.b < 170

  tab.click("Roof")
  easy = key_color(tab, "Roof near support")
  expect easy.r < 110 < easy.b
  expect is_rose(key_color(tab, "Far from support")) and is_white(key_color(tab, "At its limit"))

  tab.click("Plan")
  expect is_white(key_color(tab, "Cut away")) and is_rose(key_color(tab, "Left standing"))
}

fn key_color(tab: BrowserTab, label: Str, is_edge: Bool = false) -> TestColor {
  position = tab.texts(css(".legend li")).find(label) else panic("the legend has no such key")
  style = tab.attribute(css(".legend li:nth-child({position + 1}) span"), "style")
    else panic("the key has no color")
  numbers = style
    .replace("(", ",")
    .replace(")", ",")
    .split(',')
    .list()
    .filter_map(part => part.trim().to_int())
  first = if is_edge { 3 } else { 0 }
  TestColor { r: numbers[first], g: numbers[first + 1], b: numbers[first + 2] }
}

test "the exhibit explains itself, and its keys work" {
  set_time_limit(8m)
  tab = open_mine()
  tab.click("Why lace?")
  expect tab.has_text(css("dialog"), "But a roof can only span so far.")
  expect tab.has_text(css("dialog"), "Click one, or press T")
  expect tab.has_text(css("dialog"), "your road ends in a round chamber")
  tab.click("Back to the mine")
  expect tab.count(css("dialog")) == 0

  for key in ["n", "p", "2"] { tab.press(key) }
  expect chosen(tab) == ["Roof", "Pause"] and tab.is_visible("Bed no. 2")
  for key in ["p", "3"] { tab.press(key) }
  expect chosen(tab) == ["Plan", "Work"]
}

test "a worked-out mine shows its plan, and then gives way to the next bed" {
  set_time_limit(8m)
  tab = open_mine()
  finish_mine(tab)
  expect figure(tab, 0) == 0 and tab.is_visible("Left standing")
  wait(40s)
  expect tab.is_visible("Bed no. 1")
  wait(8s)
  expect tab.is_visible("Bed no. 2") and tab.is_visible("Rich salt")
}

test "a worked-out mine stays while it gets any kind of input, or it's paused" {
  set_time_limit(8m)
  tab = open_mine()
  finish_mine(tab)
  wait(30s)

  // The waits before and after any one input are together long enough to lose the mine.
  for input in Input.all {
    give(tab, input)
    wait(30s)
    if not tab.is_visible("Bed no. 1") { panic("the mine was lost after this input: {input.name}") }
  }

  tab.click("Back to the mine")
  tab.click("Pause")
  wait(50s)
  expect tab.is_visible("Bed no. 1")
}

test "the halls glitter, in different places from moment to moment" {
  set_time_limit(8m)
  tab = open_mine()
  survey = work_and_pause(tab, 60s).mine.survey
  for _ in 0..2 { tab.click("Zoom in") }
  floor = places.cells_within(30, places.middle)
    .filter(cell => survey.is_open(cell) and survey.seen[cell]?.salt == 25)
  stars =
    List.filled_by(60, k => crystals.glint_near(places.center_of(floor[k * floor.size / 60])).0)
  draw(tab)
  shining = stars.filter(at => is_white(color_at(tab, at, zoom: 4)))
  wait(1s)
  expect shining.count(at => is_rose(color_at(tab, at, zoom: 4))) >= 3
}

// A gang that's still at work on a pillar may cover it with their lamp, so those are left out.
fn pillars(twin: World) -> List<Vec2> {
  patches(0, cell => {
    grid.around(cell, 1).count(near => twin.mine.survey.required[near]) == 8
      and twin.crew.faces.all(face => places.distance(cell, face.lamp) > 4)
  })
}

test "the view pulls back by itself until it shows the whole bed" {
  set_time_limit(8m)
  tab = open_first_screen()
  expect tab.is_enabled("Zoom out")
  tab.click("Hurry")
  expect becomes_true(1m, () => tab.is_disabled("Zoom out"))
}
