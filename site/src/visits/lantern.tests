// What the lantern shows and measures, and how the miners answer it.
import shading { Vec2, vec2 }
import test_tabs { BrowserTab, css, wait }
import ../helpers/cells { center }
import ../helpers/colors { color_at, draw, is_blue, is_dark, patches }
import ../helpers/pointer { caption_at, point_at }
import ../helpers/tabs { figure, finish_mine, open_mine, work_and_pause }
import ../places

with test_tabs

test "the lantern shows hidden rose salt, until the pointer leaves" {
  set_time_limit(32m)
  tab = open_mine()
  twin = work_and_pause(tab, 5s)
  bed = twin.hidden_geology().bed()
  seam = patches(4, cell => bed[cell].salt == 25 and twin.mine.survey.seen[cell] is none)[5]
  point_at(tab, seam + 3)
  draw(tab)
  expect color_at(tab, seam).r > max(75, color_at(tab, seam).g + 25)
  tab.hover("Pause")
  draw(tab)
  expect is_dark(color_at(tab, seam))

  tab.click("Plan")
  draw(tab)
  paper = color_at(tab, seam)
  point_at(tab, seam + 3)
  draw(tab)
  expect color_at(tab, seam).g > paper.g + 30
}

test "without the lantern, hidden salt has the same tint as hidden marl, in every look" {
  set_time_limit(8m)
  tab = open_mine()
  twin = work_and_pause(tab, 5s)
  (bed, seen) = (twin.hidden_geology().bed(), twin.mine.survey.seen)
  salt = patches(8, cell => bed[cell].salt == 25 and seen[cell] is none)
  marl = patches(8, cell => bed[cell].salt <= 1 and seen[cell] is none)
  for look in ["Halls", "Roof", "Plan"] {
    tab.click(look)
    draw(tab)
    expect (redness(tab, salt) - redness(tab, marl)).abs() < 0.015
  }
}

// The share of these points' color that's red. Unlike brightness, the folds and the paper's fading
// leave it alone.
fn redness(tab: BrowserTab, points: [Vec2]) -> F64 {
  colors = points.map(at => color_at(tab, at))
  F64(colors.sum(color => color.r)) / F64(colors.sum(color => color.r + color.g + color.b))
}

test "the faces hurry while the pointer rests near them" {
  set_time_limit(8m)
  var hauls = List<Int>()
  for at in [places.middle, vec2(10, 150)] {
    tab = open_mine()
    point_at(tab, at)
    before = figure(tab, 2)
    wait(10s)
    hauls.push(figure(tab, 2) - before)
    tab.close()
  }

  // The second place is out of every face's sight, and the two runs are otherwise the same.
  expect hauls[0] > hauls[1] > 0
}

test "pointing at a hall shows its roof's span and support, in the picture and in words" {
  set_time_limit(8m)
  tab = open_mine()
  twin = work_and_pause(tab, 30s)
  expect tab.has_text(css(".hint"), "Sweep the dark to find rose salt.")
  at = patches(3, cell => twin.mine.survey.is_open(cell))[0]
  bay = twin.mine.survey.roof.bays[places.cell_under(at)] else panic("that cell is open")
  point_at(tab, at)
  draw(tab)

  support = places.center_of(bay.support)
  meters = F64((at - support).length() * 2).to_fixed(1)
  expect tab.is_visible("This roof is {meters} m from support. Its rock allows {bay.span * 2} m.")
  expect is_blue(color_at(tab, support)) and is_blue(color_at(tab, at + vec2(F32(bay.span), 0)))
  expect is_blue(color_at(tab, at)) and is_blue(color_at(tab, at.mix(support, 0.4)))
}

const must_stay = "This pillar has to stay. Click to see what would fall without it."

test "the inside of a large pillar says that it has to stay, while the mine works and after" {
  set_time_limit(8m)
  tab = open_mine(bed: 12)
  tab.click("Pause")
  tall_and_its_wall = [(240, 136), (240, 137), (240, 138), (239, 137)]
  small_and_wide = [(232, 137), (236, 146), (237, 146)]
  bent = [(246, 141), (247, 141), (248, 141), (249, 142), (249, 143)]
  for (x, y) in tall_and_its_wall[..] + small_and_wide + bent {
    expect caption_at(tab, center(x, y)) == must_stay
  }

  expect caption_at(tab, center(10, 150))
    == "No miner has seen this rock. Click, and they'll drive a road to it."

  finish_mine(tab)
  for look in ["Halls", "Roof", "Plan"] {
    tab.click(look)
    expect caption_at(tab, center(240, 137)) == must_stay
    expect caption_at(tab, center(10, 150))
      == "The mine is worked out. Can you find a pocket of salt that the miners missed?"
  }

  expect (figure(tab, 1), figure(tab, 2)) == (2_868, 996_203)
}
