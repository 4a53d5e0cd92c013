// Which of the visitor's stakes bring a road, and how far it comes.
import shading { Vec2, vec2 }
import test_tabs { BrowserTab, becomes_true, css, wait }
import ./inspection { inspect }
import ./places
import ./visiting {
  caption_at, expect_ground, figure, finish_mine, open_mine, patches, point_at, wait_for_miners,
}
import ./world { World }

with test_tabs

fn finish_bed_12() -> (BrowserTab, World) {
  tab = open_mine(bed: 12)
  finish_mine(tab)
  tab.click("Work")
  var twin = World(12)
  twin.run(600)
  (tab, twin)
}

fn ledger(tab: BrowserTab) -> List<Text> { tab.texts(css(".ledger dd")) }

fn expect_caption(tab: BrowserTab, words: Str) {
  wait(500ms)
  expect tab.has_text(css(".hint"), words)
}

test "a click on a floor, a tap on a pillar's wall and R over its inside dig nothing" {
  set_time_limit(8m)
  (tab, twin) = finish_bed_12()
  (survey, before) = (twin.mine.survey, ledger(tab))
  (wall, inside) = (vec2(239.5, 137.5), vec2(240.5, 137.5))
  expect survey.required[places.cell_under(wall)] and survey.seen[places.cell_under(inside)] is none

  point_at(tab, patches(3, cell => survey.is_open(cell))[3])
  tab.pointer_down()
  tab.pointer_up()
  expect_caption(tab, "This roof is")

  tab.finger_down(css("canvas"), F64(wall.x * 2), F64(wall.y * 2))
  expect_caption(tab, "This pillar has to stay")
  tab.finger_up()

  point_at(tab, inside)
  tab.press("r")
  expect_caption(tab, "This pillar is only imagined away")

  wait(10s)
  expect ledger(tab) == before and figure(tab, 0) == 0
}

fn drag(tab: BrowserTab, from: Vec2, to: Vec2) {
  point_at(tab, from)
  tab.pointer_down()
  point_at(tab, to)
  tab.pointer_up()
}

test "a drag along a hall digs nothing, and one that leaves it brings a road" {
  set_time_limit(8m)
  (tab, twin) = finish_bed_12()
  before = ledger(tab)
  along =
    List.filled_by(25, k => inspect(twin.mine.survey, places.cell_under(vec2(F32(228 + k), 137))))
  expect along.has(:pillar) and along.all(found => found is :pillar | :roof(_, _, _))
  drag(tab, vec2(228.5, 137.5), vec2(252.5, 137.5))
  wait(10s)
  expect ledger(tab) == before

  expect inspect(twin.mine.survey, places.cell_under(vec2(228, 3))) == :hidden
  drag(tab, vec2(228.5, 137.5), vec2(228.5, 3.5))
  wait(30s)
  expect caption_at(tab, 228, 3).starts_with("This roof is")
}

// Drags evenly along row 137 from column 193, moving on each of 30 frames a second.
fn drag_across_hall(tab: BrowserTab, column: F32, frames: Int) {
  (from, to) = (vec2(193.5, 137.5), vec2(column + 0.5, 137.5))
  tab.set_frame_rate(30)
  wait(500ms)
  point_at(tab, from)
  tab.pointer_down()
  for frame in 1..=frames {
    wait(1s / 30)
    point_at(tab, from.mix(to, F32(frame) / F32(frames)))
  }

  tab.pointer_up()
  tab.set_frame_rate(2)
}

test "a drag into a hall digs only along its line, in half a second, in two or in a pause" {
  set_time_limit(16m)
  (pace, frames) = each(("Work", 15), ("Work", 60), ("Pause", 15))
  (tab, _) = finish_bed_12()
  tab.click(pace)
  drag_across_hall(tab, 265, frames)
  tab.click("Work")
  wait_for_miners(tab)
  expect_ground(tab, :floor, [(199, 137), (221, 137)])
  expect_ground(tab, :unseen, [(258, 114)])
  expect_ground(tab, :wall, [(259, 161)])
}

test "a quick drag's road takes up again beyond a hall and its pillars" {
  set_time_limit(12m)
  (tab, _) = finish_bed_12()
  drag_across_hall(tab, 310, frames: 15)
  wait_for_miners(tab)
  expect_ground(tab, :floor, [(289, 137), (302, 137), (310, 137)])
  expect_ground(tab, :unseen, [(258, 114)])
  expect_ground(tab, :wall, [(259, 161)])
}

test "a drag's road reaches its end, whatever its length, by a mouse or a finger" {
  set_time_limit(8m)
  tab = open_mine(bed: 12)
  is_finger = each(false, true)

  // Stakes are three cells apart, so these end at each distance from one.
  ends = List.filled_by(6, k => (20 + k * 12, 280 + k))
  for (x, y) in ends {
    (from, to) = (vec2(F32(x), 265) + 0.5, vec2(F32(x), F32(y)) + 0.5)
    if is_finger {
      tab.finger_down(css("canvas"), F64(from.x * 2), F64(from.y * 2))
      tab.finger_move(css("canvas"), F64(to.x * 2), F64(to.y * 2))
      tab.finger_up()
    } else {
      drag(tab, from, to)
    }
  }

  wait(40s)
  expect ends.filter(((x, y)) => not caption_at(tab, x, y).starts_with("This roof is")) == []
}

test "one click brings a road to a cell at the very edge, and so does a click beyond it" {
  set_time_limit(12m)
  (click, (x, y)) = each(
    (vec2(240.5, 0.5), (240, 0)),
    (vec2(479.5, 150.5), (479, 150)),
    (vec2(240.5, -9.5), (240, 0)),
  )

  // The window is made taller, to show some rock above the bed.
  tab = open_mine(bed: 12)
  window = tab.bounding_box(css("main"))
  (width, height) = (window.width.to_int_clamped(), window.height.round().to_int_clamped())
  tab.resize(width, height + 100)
  point_at(tab, click + vec2(0, 25))
  tab.pointer_down()
  tab.pointer_up()
  tab.resize(width, height)

  expect caption_at(tab, x, y).starts_with("No miner has seen")
  expect becomes_true(29s, () => tab.has_text(css(".hint"), "m from support"))
}
