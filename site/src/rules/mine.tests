import random
import ../helpers/cells { at }
import ./roof { Span }
import ./roof_check { is_held }

fn even_bed(salt: Tonnes, span: Span) -> Bed { List.filled(cell_count, Rock { salt, span }) }

test "a cut hauls its salt, and exposes only its neighbors" {
  var mine = Mine(even_bed(20, 6), at(50, 50))
  expect mine.advance([at(50, 50)]) == [:cut(20)]
  expect (mine.hauled, mine.in_ground) == (20, 2_879_980)
  expect mine.survey.seen.count(rock => rock is not none) == 9
  expect mine.survey.seen[at(51, 49)]?.salt == 20
}

test "hidden rock can't be cut, and two faces can't both haul one cell" {
  var mine = Mine(even_bed(20, 6), at(50, 50))
  expect mine.advance([at(60, 60), at(50, 50), at(50, 50)]) == [:missed, :cut(20), :missed]
  expect mine.hauled == 20
}

// This room is five cells square, under a roof that spans four.
fn room_near_its_limit() -> Mine {
  var mine = Mine(even_bed(20, 4), at(50, 50))
  for y in 50..55 {
    for x in 50..55 { _ = mine.advance([at(x, y)]) }
  }

  mine
}

test "of four cuts that are each safe alone, the last is refused when they come at once" {
  // The middle of the roof can rest on any one of the four walls, but only just.
  walls = [at(49, 52), at(55, 52), at(52, 49), at(52, 55)]
  for wall in walls {
    var alone = room_near_its_limit()
    expect alone.advance([wall]) == [:cut(20)]
  }

  var together = room_near_its_limit()
  expect together.advance(walls) == [:cut(20), :cut(20), :cut(20), :refused]
  expect together.survey.required[walls[3]] and not together.survey.is_open(walls[3])
}

test "the rock beyond the edge is no support by itself" {
  // The same room is against each edge in turn, where its roof needs one of the two side walls.
  (x, y) = each((2, 150), (477, 150), (240, 2), (240, 297))
  var mine = Mine(even_bed(20, 4), at(x - 2, y - 2))
  expect mine.advance(around(at(x, y), 2)).all(outcome => outcome == :cut(20))
  walls = [(x - 3, y), (x + 3, y), (x, y - 3), (x, y + 3)].filter_map(
    ((column, row)) => grid.cell_at(column, row)
  )
  back_wall_first = walls.sorted_by(wall => grid.distance_squared(wall, at(240, 150)))
  expect mine.advance(back_wall_first) == [:cut(20), :cut(20), :refused]
}

test "greedy faces under any roof leave all of it held" (
  spans: [Span; 7],
  order: u8,
  is_cornered: Bool,
) {
  shaft = if is_cornered { at(479, 0) } else { at(50, 50) }
  room = around(shaft, 7).sorted_by(cell => cell * (Int(order) + 1) % 257)
  var bed = even_bed(0, 4)
  for cell in room { bed[cell] = Rock { salt: cell % 26, span: spans[cell % 7] } }
  var mine = Mine(bed, shaft)
  for _ in 0..8 { _ = mine.advance(room) }

  opened = room.filter(cell => mine.survey.is_open(cell))
  expect opened.size > 9
  expect opened.all(cell => is_held(cell, spans[cell % 7], near => mine.survey.is_open(near)))
  expect mine.hauled == opened.sum(cell => cell % 26)
}

// A slow model, which keeps no supports and no survey, and checks every roof afresh at each cut.
data PlainMine { shaft: Cell, open: Set<Cell> = Set(), marked: Set<Cell> = Set() }

fn PlainMine.ask(edit self, bed: Bed, cell: Cell) -> Outcome {
  is_wall = cell == @shaft
    or @open.any(
      floor => (floor % 480 - cell % 480).abs() <= 1 and (floor / 480 - cell / 480).abs() <= 1
    )
  if not is_wall or @open.has(cell) or @marked.has(cell) { return :missed }
  _ = @open.add(cell)
  if @open.all(floor => is_held(floor, bed[floor].span, near => @open.has(near))) {
    return :cut(bed[cell].salt)
  }

  _ = (@open.swap_remove(cell), @marked.add(cell))
  :refused
}

test "crowded rounds of cuts come out as a slow model says, in the middle and at each edge and corner" {
  set_time_limit(5m)
  shaft = at(each(0, 240, 479), each(0, 150, 299))
  room = around(shaft, 10).sorted_by(cell => grid.distance_squared(cell, shaft))[..90]
  var rng = random.new(u32(shaft)), bed = even_bed(0, 4)
  for cell in room {
    bed[cell] = Rock { salt: rng.below(26), span: 4 + rng.below(3) }
  }

  var mine = Mine(bed, shaft), model = PlainMine { shaft }
  for _ in 0..20 {
    cuts = List.filled_by(60, _ => room[rng.below(room.size)])
    expect mine.advance(cuts) == cuts.map(cell => model.ask(bed, cell))
  }

  expect model.open.size > 50 and model.marked.size > 5
}
