import ../helpers/cells { at, center, circle_about }
import ../helpers/ground { Ground, ground_in }
import ../inspection { inspect }
import ../order { Order }
import ../rules/grid
import ../rules/mine { Bed, Mine }
import ../rules/roof
import ../rules/survey { Rock }
import ./foreman { Foreman }

const shaft = places.cell_under(places.middle)

// A round pocket of salt about the shaft, in barren rock.
fn pocket(radius: F32, rock: Rock) -> Bed {
  List.filled_by(grid.cell_count, cell => {
    if places.distance(cell, places.middle) < radius { rock } else { Rock { ..rock, salt: 0 } }
  })
}

data Shift { mine: Mine, crew: Crew, foreman: Foreman = Foreman(), lantern: Lantern = Lantern {} }

fn Shift.new(take bed: Bed) -> Shift {
  dug = Mine(bed, shaft)
  Shift { crew: Crew(dug.survey, shaft, random.new(1)), mine: dug }
}

// Returns every cut that was asked for, in order.
fn Shift.work(edit self, seconds: Int) -> List<Cell> {
  var asked = List<Cell>()
  for _ in 0..seconds * 10 {
    cuts = @crew.choose_cuts(@mine.survey, @lantern, 0.1)
    _ = @mine.advance(cuts)
    @crew.begin_halls(@mine.survey)
    asked.extend(cuts)
  }

  asked
}

fn Shift.obey(edit self, order: Order) { @foreman.obey(edit @crew, @mine.survey, order) }

fn Shift.is_open(self, east: F32, south: F32) -> Bool {
  @mine.survey.is_open(places.cell_under(places.center_of(shaft) + shading.vec2(east, south)))
}

test "galleries run along the grain and across it" {
  var level = Shift(pocket(40, Rock { salt: 12, span: 10, grain: 0 }))
  var slanted = Shift(pocket(40, Rock { salt: 12, span: 10, grain: 32 }))
  _ = (level.work(20), slanted.work(20))
  expect level.is_open(7, 0) and level.is_open(0, -7) and not level.is_open(5, 5)
  expect slanted.is_open(5, 5) and slanted.is_open(-5, 5) and not slanted.is_open(7, 0)
}

test "galleries fill a pocket of salt, and give up in the barren rock around it" {
  var shift = Shift(pocket(30, Rock { salt: 12, span: 6 }))
  cuts = shift.work(150)
  expect shift.crew.faces.is_empty()
  expect cuts.all(cell => places.distance(cell, places.middle) < 52)
  expect places.cells_within(22, places.middle)
    .all(cell => grid.around(cell, 5).any(near => shift.mine.survey.is_open(near)))
}

// How many cells are open, and how many are required, in the middle of a pocket that's worked out.
fn count_core(rock: Rock) -> (Int, Int) {
  var shift = Shift(pocket(45, rock))
  _ = shift.work(300)
  (found, core) = (shift.mine.survey, places.cells_within(25, places.middle))
  (core.count(cell => found.is_open(cell)), core.count(cell => found.required[cell]))
}

test "rich salt is carved into halls, and lean salt is left as a net of galleries" {
  // The middle of the pocket has 1,976 cells.
  (rich_open, rich_required) = count_core(Rock { salt: 24, span: 9 })
  (lean_open, lean_required) = count_core(Rock { salt: 12, span: 9 })
  expect rich_open > 1_700 and rich_required > 50
  expect lean_open < 1_100 and lean_required == 0
}

test "a weak roof keeps more pillars than a strong one" {
  expect count_core(Rock { salt: 24, span: 5 }).1 > 2 * count_core(Rock { salt: 24, span: 10 }).1
}

test "the miners do just the same if all the rock that they never exposed is changed" {
  bed = pocket(20, Rock { salt: 24, span: 6, grain: 20 })
  (stake, lantern) = (places.middle + 30, Lantern { at: places.middle - 20, is_lit: true })
  var first = Shift { ..Shift(bed), lantern }
  first.obey(:stake(stake))
  cuts = first.work(40)
  var second =
    Shift(first.mine.survey.seen.map(seen => seen else Rock { salt: 17, span: 10, grain: 99 }))
  second.lantern = lantern
  second.obey(:stake(stake))
  expect cuts.size > 500
  expect second.work(40) == cuts
}

test "the lantern hurries the faces near it, and bends their galleries toward it" {
  var dark = Shift(pocket(60, Rock { salt: 12, span: 10 }))
  var lit = Shift {
    ..dark,
    lantern: Lantern { at: places.middle + shading.vec2(12, 14), is_lit: true },
  }

  expect lit.work(30).size > 2 * dark.work(30).size
  expect dark.is_open(9, 0) and not dark.is_open(9, 2)
  expect lit.is_open(9, 2) and not lit.is_open(9, 0)
}

test "a road follows its stakes through barren rock, and galleries spread where it finds salt" {
  far_pocket = places.middle + shading.vec2(70, 60)
  var bed = pocket(5, Rock { salt: 12, span: 6 })
  for cell in places.cells_within(20, far_pocket) { bed[cell].salt = 12 }
  var shift = Shift(bed)
  for k in 0..=20 {
    shift.obey(:stake(places.middle + shading.vec2(70, F32(k) * 3)))
  }

  _ = shift.work(150)
  expect shift.is_open(50, 0) and shift.is_open(69, 25) and not shift.is_open(35, 30)
  expect places.cells_within(20, far_pocket).count(cell => shift.mine.survey.is_open(cell)) > 300
}

// Whether one stake gets this cell cut, in barren rock with the weakest roof. That roof may require
// a cell beside a corner, where there are few supports.
fn brings_road(stake: Vec2, column: Int, row: Int) -> Bool {
  var shift = Shift(List.filled(grid.cell_count, Rock { salt: 0, span: 4 }))
  shift.obey(:stake(stake))
  _ = shift.work(200)
  (reached, cell) = (shift.mine.survey, at(column, row))
  is_by_corner = min(column, 479 - column) + min(row, 299 - row) <= 1
  shift.crew.faces.is_empty()
    and (reached.is_open(cell) or (is_by_corner and reached.required[cell]))
}

test "one stake brings a road to its cell, or to the nearest if it's beyond the bed" {
  set_time_limit(5m)
  within_cell = each(F32(0), F32(0.5), F32(0.99))
  for column in [-900, -1, 0, 1, 3, 117, 476, 478, 479, 480, 1400] {
    for row in [-900, -1, 0, 1, 3, 211, 296, 298, 299, 300, 1400] {
      stake = shading.vec2(F32(column), F32(row)) + within_cell
      expect brings_road(stake, column.clamp(0, 479), row.clamp(0, 299))
    }
  }
}

fn finished_hall() -> Shift {
  var shift = Shift(pocket(20, Rock { salt: 24, span: 5 }))
  _ = shift.work(200)
  shift
}

test "a stake begins a road just where the caption speaks of a wall or of unseen rock" {
  set_time_limit(5m)
  shift = finished_hall()
  var kinds = Set<Ground>()
  for cell in grid.around(shaft, 26).filter(cell => grid.row(cell) % 5 == 0) {
    var crew = copy shift.crew
    crew.set_stake(shift.mine.survey, places.center_of(cell))
    kind = ground_in(inspect(shift.mine.survey, cell).caption())
    expect crew.faces.size == if kind is :wall | :unseen { 1 } else { 0 }
    _ = kinds.add(kind)
  }

  expect kinds.size == 4
}

test "a road is carried on over floors and pillars, and ends even in a pillar's heart or off the grid" {
  var shift = finished_hall()
  heart = grid.around(shaft, 10).first_where(
    cell => grid.around(cell, 1).count(near => shift.mine.survey.required[near]) == 8
  ) else panic("there's no pillar")
  for k in reverse 0..20 {
    shift.obey(:stake(places.center_of(heart) + shading.vec2(F32(k) * 3, 0)))
  }

  expect shift.crew.faces.size == 1
  expect shift.crew.faces[0].work is :road(way) and way.stakes.size == 20
  shift.obey(:stake(shading.vec2(240, -900)))
  _ = shift.work(100)
  expect shift.crew.faces.is_empty() and shift.is_open(0, -150)
}

test "a road that crosses a hall takes up again beyond it, and branches where it finds salt" {
  far_pocket = places.middle + shading.vec2(70, 0)
  var bed = pocket(20, Rock { salt: 24, span: 5 })
  for cell in places.cells_within(20, far_pocket) { bed[cell].salt = 12 }
  var shift = Shift(bed)
  _ = shift.work(200)
  expect shift.crew.faces.is_empty() and not shift.is_open(55, 0)
  for k in -15..=25 {
    shift.obey(:stake(places.center_of(shaft) + shading.vec2(F32(k) * 3, 3)))
  }

  _ = shift.work(150)
  expect shift.is_open(-45, 3) and shift.is_open(45, 3) and shift.is_open(75, 3)
  expect places.cells_within(20, far_pocket).count(cell => shift.mine.survey.is_open(cell)) > 300
}

fn barren(span: roof.Span) -> Shift {
  var shift = Shift(List.filled(grid.cell_count, Rock { salt: 0, span }))
  while not shift.crew.faces.is_empty() { _ = shift.work(1) }
  shift
}

fn Shift.click(edit self, point: Vec2) {
  for order in [Order.press(point), :stake(point), :click] { @obey(order) }
}

test "a click clears just what its stake's road would, and the circle about its cell" {
  set_time_limit(5m)
  (point, x, y, size) = each(
    (shading.vec2(270.99, 170), 270, 170, 113),
    (center(241, 160), 241, 160, 113),
    (shading.vec2(110.5, -900), 110, 0, 63),
    (shading.vec2(480, 30.2), 479, 30, 63),
    (shading.vec2(-4, 1400), 0, 299, 35),
  )

  var clicked = barren(10), staked = barren(10), struck = barren(10)
  clicked.click(point)
  staked.obey(:stake(point))
  struck.obey(:strike(point))
  _ = (clicked.work(150), staked.work(150), struck.work(150))
  circle = Set.of(circle_about(x, y))
  expect circle.size == size and clicked.crew.faces.is_empty()
  for cell in 0..grid.cell_count {
    expect clicked.mine.survey.is_open(cell)
      == (staked.mine.survey.is_open(cell) or circle.has(cell))
  }

  expect struck.mine.survey == clicked.mine.survey
}

test "under a weak roof, a chamber keeps pillars, and leaves no wall untried" {
  set_time_limit(5m)
  var shift = barren(each(4, 5, 6, 7))
  shift.click(center(270, 170))
  _ = shift.work(60)
  found = circle_about(270, 170).map(cell => inspect(shift.mine.survey, cell))
  expect shift.crew.faces.is_empty() and found.has(:pillar)

  // A pillar that stands out from the rim may have unseen rock behind it.
  expect not found.any(finding => finding is :wall(_))
  expect found.count(finding => finding is :roof(_, _, _)) > 70
}

// Clicks ten times close together, and waits for the miners. Returns the cells that were rock.
fn Shift.click_in_burst(edit self, edit rng: Rng) -> List<Cell> {
  var clicked = List<Cell>(), pen = places.middle + shading.direction(F32(rng.float() * 6.3)) * 30
  for _ in 0..10 {
    pen += shading.direction(F32(rng.float() * 6.3)) * F32(rng.between(4, 12))
    if is_diggable_at(@mine.survey, pen) { clicked.push(places.cell_under(pen)) }
    @click(pen)
  }

  for _ in 0..600 {
    if not @crew.faces.is_empty() { _ = @work(1) }
  }

  expect @crew.faces.is_empty()
  clicked
}

test "however a burst of roads hem each other in with pillars, each click gets its chamber" {
  set_time_limit(10m)
  fresh = barren(each(4, 6))
  var rng = random.new(1)
  for _ in 0..300 {
    var shift = copy fresh
    for cell in shift.click_in_burst(edit rng) {
      expect inspect(shift.mine.survey, cell) is :roof(_, _, _) | :pillar

      // Another road may lay bare the rock behind a chamber's pillars, after its gang has left.
      circle = circle_about(grid.column(cell), grid.row(cell))
      expect not circle.any(near => shift.mine.survey.is_workable(near))
    }
  }
}

test "a chamber is begun when the road reaches its own stake, and not the road's last" {
  var shift = barren(10)
  shift.click(center(270, 150))
  for k in 1..=60 { shift.obey(:stake(center(270 + k * 3, 150))) }

  expect shift.crew.faces.size == 1
  _ = shift.work(30)
  expect circle_about(270, 150).all(cell => shift.mine.survey.is_open(cell))
  expect shift.crew.faces.size == 1 and not shift.is_open(210, 0)
}

test "a click goes by what its cell was when it was pressed" {
  var shift = barren(10)
  point = center(270, 150)
  shift.obey(:press(point))
  shift.obey(:stake(point))

  // Meanwhile the road arrives, and R is pressed over the floor that it has left.
  _ = shift.work(30)
  shift.obey(:strike(point))
  expect shift.crew.faces.is_empty() and shift.is_open(30, 0) and not shift.is_open(36, 0)

  shift.obey(:click)
  _ = shift.work(15)
  expect circle_about(270, 150).all(cell => shift.mine.survey.is_open(cell))
}

test "a click or R asks for no chamber on a floor or a pillar, even where it carries on a road" {
  set_time_limit(5m)
  var shift = finished_hall()
  kind = each(Ground.floor, Ground.pillar)
  point = places.center_of(
    grid.around(shaft, 10)
        .first_where(cell => ground_in(inspect(shift.mine.survey, cell).caption()) == kind)
      else panic("the hall has no such place")
  )
  shift.click(point)
  shift.obey(:strike(point))
  expect shift.crew.faces.is_empty()

  for k in reverse 1..20 { shift.obey(:stake(point + shading.vec2(F32(k) * 3, 0))) }

  shift.click(point)
  shift.obey(:strike(point))
  expect shift.crew.faces is [Face { work: :road(way), .. }]
    and way.stakes.size == 21
    and way.stakes.all(stake => stake.chamber is none)
}
