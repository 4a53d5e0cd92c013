import random
import ./helpers/cells { at, center, circle_about }
import ./helpers/worlds { worked_for, worked_out }
import ./miners/face { Face }
import ./rules/roof_check { is_held }
import ./rules/survey { Rock }

test "a mine left to itself has hundreds of faces, and is worked out in the end" {
  set_time_limit(5m)
  var world = World(each(1, 2, 3)), most_faces = 0
  for _ in 0..60 {
    world.run(10.0)
    most_faces = max(most_faces, world.figures().faces)
  }

  expect most_faces >= 200 and world.figures().faces == 0
  expect world.figures().refused == world.mine.survey.required.count(is_required => is_required)
  expect world.figures().hauled + world.figures().in_ground
    == world.geology.bed().sum(rock => rock.salt)
}

test "left untouched, the longest known mine and the smallest each end with the same ledger as ever" {
  set_time_limit(5m)
  (bed, refused, hauled) = each((u32(1342), 2_335, 921_649), (u32(9744), 303, 338_339))
  figures = worked_for(bed, 900).figures()
  expect (figures.faces, figures.refused, figures.hauled) == (0, refused, hauled)
}

test "the frame rate makes no difference to what's dug" {
  var smooth = World(1), jerky = World(1)
  for _ in 0..2001 { smooth.run(0.01) }
  jerky.run(20.01)
  expect smooth.figures() == jerky.figures()
}

test "however a visitor scribbles, the roof is held, the salt adds up and every cart gets home" {
  set_time_limit(5m)
  var world = World(each(4, 5)), rng = random.new(1), pen = places.middle
  for stroke in 0..400 {
    pen += shading.direction(F32(rng.float() * 6.3)) * (if stroke % 20 == 0 { 60 } else { 3 })
    world.lantern = Lantern { at: pen, is_lit: true }
    world.obey(:stake(pen))
    world.run(0.2)
  }

  world.run(600)
  expect_sound_end(world)
}

fn expect_sound_end(world: World) {
  bed = world.geology.bed()
  var dug = 0
  for cell in 0..grid.cell_count {
    if not world.mine.survey.is_open(cell) { continue }
    expect is_held(cell, bed[cell].span, near => world.mine.survey.is_open(near))
    dug += bed[cell].salt
  }

  expect world.mine.hauled == dug and world.is_worked_out() and world.haulage.carts.is_empty()
}

// It shines the lantern, stakes out roads to a far pocket and into the hidden bed, asks for a
// chamber, and waits until there are halls.
const busy_visit: List<Act> = [
  :wait(20),
  :hold(Lantern { at: places.middle - 20, is_lit: true }),
  :give(:stake(shading.vec2(450, 24))),
  :wait(40),
  :hold(Lantern {}),
  :give(:stake(shading.vec2(150, 200))),
  :give(:strike(shading.vec2(300, 220))),
  :wait(20),
]

fn visited(folds: Geology, bed: Bed) -> World {
  World.sunk_in(folds, bed).after_visit(busy_visit) else panic("a visit always ends")
}

fn unlike(rock: Rock) -> Rock {
  Rock { salt: 25 - rock.salt, span: if rock.span < 7 { 10 } else { 4 }, grain: rock.grain +% 40 }
}

test "a visit goes just the same if the geology and all of the unexposed rock are changed" {
  set_time_limit(5m)
  folds = Geology(each(1, 7, 12))
  bed = folds.bed()
  world = visited(folds, bed)
  seen = world.mine.survey.seen
  twin =
    visited(Geology(99), List.filled_by(grid.cell_count, cell => seen[cell] else unlike(bed[cell])))
  expect world.figures().refused > 50 and twin.figures().in_ground != world.figures().in_ground
  expect twin.mine.survey == world.mine.survey and twin.crew.faces == world.crew.faces
}

// Works a mine until it's worked out, and returns each round's cuts.
fn cuts_in(take world: World) -> List<List<Cell>> {
  var rounds = List<List<Cell>>()
  while not world.is_worked_out() {
    rounds.push(world.next_cuts(F32(step_seconds)))
    world.run(step_seconds)
  }

  rounds
}

test "the very same rock gets the same cuts in the same order, under the numbers 7 and 12" {
  set_time_limit(10m)
  (number, other_number) = each((u32(7), u32(12)), (u32(12), u32(7)))
  cuts = cuts_in(World(number))
  expect cuts.sum(round => round.size) > 10_000
  expect cuts_in(World.sunk_in(Geology(other_number), Geology(number).bed())) == cuts
}

test "beds 7 and 12 have different plans, and each is the same whenever it's opened" {
  set_time_limit(5m)
  (seven, twelve) = (worked_out(7).mine.survey, worked_out(12).mine.survey)
  expect seven.required != twelve.required
  expect worked_out(7).mine.survey == seven and worked_out(12).mine.survey == twelve
}

test "the miners do dig elsewhere if only the salt in the rock that they expose is changed" {
  set_time_limit(5m)
  folds = Geology(1)
  bed = folds.bed()
  (world, other) = (visited(folds, bed), visited(folds, bed.map(rock => Rock { ..rock, salt: 12 })))
  apart = places.cells_within(60, places.middle)
    .count(cell => world.mine.survey.is_open(cell) != other.mine.survey.is_open(cell))
  expect apart > 1_000
}

test "each new pillar gets one ring, which is as wide as its rock's span and then fades" {
  set_time_limit(5m)
  var world = World(1), ringed = List<Cell>()
  bed = world.geology.bed()
  for _ in 0..90 * 30 {
    world.run(step_seconds)
    expect world.refusals.all(refusal => refusal.age < 2)
    for refusal in world.refusals.filter(refusal => refusal.age < 0.05) {
      cell = places.cell_under(refusal.at)
      expect world.mine.survey.required[cell] and refusal.span == F32(bed[cell].span)
      expect not ringed.any(earlier => grid.touches(earlier, cell))
      ringed.push(cell)
    }
  }

  expect ringed.size >= 10
}

test "at each stage of a mine, the chart has the inside of just those pillars that the pointer finds" {
  set_time_limit(10m)
  var world = World(each(12, 630))
  for seconds in [60.0, 30.0, 300.0] {
    world.run(seconds)
    survey = world.mine.survey
    for cell in 0..grid.cell_count {
      is_inside = survey.seen[cell] is none and inspect(survey, cell) == :pillar
      expect world.chart.insides.has(cell) == is_inside
    }
  }

  expect world.chart.insides.size > 300
}

fn World.click(edit self, point: Vec2) {
  for order in [Order.press(point), :stake(point), :click] { @obey(order) }
}

test "in bed 12, a chamber opens out from its middle, within five seconds of its road" {
  set_time_limit(5m)
  (point, x, y, size) = each((center(120, 20), 120, 20, 113), (shading.vec2(110.5, -9), 110, 0, 63))

  var world = worked_out(12), steps = 0, reach = 0
  expect world.mine.hauled == 996_203
  world.click(point)
  (middle, circle) = (at(x, y), circle_about(x, y))
  while not world.mine.survey.is_open(middle) { world.run(step_seconds) }
  expect circle.size == size and circle.count(cell => world.mine.survey.is_open(cell)) < 25

  while not world.is_worked_out() {
    if world.crew.faces is [Face { work: :chamber(_), .. }] {
      for cut in world.next_cuts(F32(step_seconds)) {
        expect grid.distance_squared(cut, middle) >= reach
        reach = grid.distance_squared(cut, middle)
      }
    }

    world.run(step_seconds)
    steps += 1
  }

  expect reach == 36 and 30 < steps <= 5 * 30
  expect circle.all(cell => world.mine.survey.is_open(cell))
}

test "in a young bed 12, each of ten clicks at once has its circle cleared, but for pillars" {
  set_time_limit(5m)
  var world = worked_for(12, head_start)
  expect world.mine.hauled == 74_027
  clicks = [
    (420, 262), (430, 287), (412, 299), (422, 299), (402, 278), (389, 254), (358, 269), (354, 250),
    (376, 230), (389, 279),
  ]
  for (x, y) in clicks { world.click(center(x, y)) }
  world.run(600)
  expect world.is_worked_out() and circle_about(422, 299).size == 63
  for (x, y) in clicks {
    found = circle_about(x, y).map(cell => inspect(world.mine.survey, cell))
    expect not found.any(finding => finding is :wall(_))
    expect found.count(finding => finding is :roof(_, _, _)) > found.size * 3 / 4
  }
}

test "wherever visitors click, the roof is held, the salt adds up and the mine comes to an end" {
  set_time_limit(10m)
  bed_number = each(u32(4), u32(630))
  var world = World(bed_number), rng = random.new(bed_number), pen = places.middle
  for count in 0..300 {
    // The clicks come in clusters, some beyond the bed, so that chambers are dug into each other.
    pen += shading.direction(F32(rng.float() * 6.3)) * F32(rng.below(8))
    if count % 5 == 0 {
      pen = shading.vec2(F32(rng.between(-20, 500)), F32(rng.between(-20, 320)))
    }

    world.click(pen)
    world.run(rng.float() * 2)
  }

  world.run(600)
  expect_sound_end(world)
}

// The stakes that the page sets for a straight drag.
fn stakes_along(from: Vec2, to: Vec2) -> List<Vec2> {
  (count, way) = (((to - from).length() / 3).to_int_clamped(), (to - from).normalize_or_zero())
  List.filled_by(count + 1, k => from + way * F32(k * 3)) + [to]
}

// Sets stakes evenly over some seconds, and waits for the miners. Returns where the roads cut.
fn World.drag(edit self, stakes: [Vec2], seconds: F64) -> List<Vec2> {
  var cuts = List<Vec2>(), set = 0, time = 0.0
  while set < stakes.size or not @is_worked_out() {
    while set < stakes.size and F64(set) * seconds <= time * F64(stakes.size - 1) {
      @obey(:stake(stakes[set]))
      set += 1
    }

    @run(step_seconds)
    time += step_seconds
    cuts.extend(@crew.faces.filter(face => face.work is :road(_)).map(face => face.at))
  }

  cuts
}

test "in bed 12, a drag along row 137 and into the hall cuts nothing over 10 m from that row" {
  set_time_limit(5m)
  var world = worked_out(12)
  before = copy world.mine.survey
  _ = world.drag(
    stakes_along(center(193, 137), center(265, 137)),
    seconds: each(0.0, 0.5, 2.0, 5.0),
  )
  expect world.mine.survey.is_open(at(199, 137)) and not before.is_open(at(199, 137))
  for cell in 0..grid.cell_count {
    if (grid.row(cell) - 137).abs() > 5 {
      expect world.mine.survey.is_open(cell) == before.is_open(cell)
    }
  }
}

// A straight drag over the bed, which begins in the workings.
fn draw_drag(survey: Survey, edit rng: random.Rng) -> (Vec2, Vec2) {
  loop {
    from = places.size * shading.vec2(F32(rng.float()), F32(rng.float()))
    to = from + shading.direction(F32(rng.float() * 6.3)) * F32(rng.between(20, 100))
    if survey.seen[places.cell_under(from)] is not none and places.is_on_grid(to) {
      return (from, to)
    }
  }
}

fn has_rock_at(survey: Survey, point: Vec2) -> Bool {
  inspect(survey, places.cell_under(point)) is :hidden | :wall(_)
}

test "at any speed, a drag's road cuts within 10 m of its line, and reaches each stake on rock" {
  set_time_limit(10m)
  bed_number = each(u32(12), u32(630))
  var rng = random.new(bed_number)
  finished = worked_out(bed_number)
  for count in 0..60 {
    var world = copy finished
    (from, to) = draw_drag(world.mine.survey, edit rng)
    stakes = stakes_along(from, to)
    for cut in world.drag(stakes, seconds: [0.0, 1.0, 8.0][count % 3]) {
      expect stakes.any(stake => (cut - stake).length() <= 5)
    }

    expect not stakes.any(stake => has_rock_at(world.mine.survey, stake))
  }
}

test "a drag that goes on over nothing but floors and pillars digs no more for it" {
  set_time_limit(10m)
  bed_number = each(u32(12), u32(630))
  var rng = random.new(bed_number), tried = 0
  finished = worked_out(bed_number)
  survey = finished.mine.survey
  while tried < 30 {
    (from, to) = draw_drag(survey, edit rng)
    stakes = stakes_along(from, to)
    last_rock = stakes.find_last_where(stake => has_rock_at(survey, stake)) else continue
    short = stakes[..min(last_rock + 2, stakes.size)]
    rest = List.filled_by(1_000, k => short[short.size - 1].mix(to, F32(k) / 999))
    if short.size + 3 > stakes.size or rest.any(point => has_rock_at(survey, point)) { continue }

    var stopped = copy finished, carried_on = copy finished
    _ = (stopped.drag(short, seconds: 0), carried_on.drag(stakes, seconds: 0))
    expect carried_on.figures() == stopped.figures()
    tried += 1
  }
}
