// A narrow tunnel that follows the folds or crosses them. Galleries branch from each other at right
// angles, which weaves the net of the lace.
import random { Rng }
import shading { Vec2 }
import ../places
import ../rules/grid { Cell }
import ../rules/survey { Rock, Survey }
import ./lanes { Course, Lanes }
import ./lantern { Lantern }
import ./walls

const half_width: F32 = 1.1
const stride: F32 = 0.5

// A gallery looks and marks this far from its tip, so that it doesn't mistake its own lane for
// another's.
const lane_gap: F32 = 2.5

// On the very top of a dome, a gallery that followed the grain could go round for ever.
const longest: F32 = 600

// `hope` is how many more cells of barren rock its miners will put up with.
pub data Gallery {
  tip: Vec2,
  forward: Vec2,
  course: Course,
  to_junction: F32 = 0,
  length: F32 = 0,
  hope: F32 = 0,
  is_joining: Bool = false,
}

// The four galleries that could set out from a point.
pub fn crossroads(at: Vec2, rock: Rock) -> [Gallery; 4] {
  grain = walls.grain_of(rock)
  [
    Gallery { tip: at, forward: grain, course: :along },
    Gallery { tip: at, forward: grain * -1, course: :along },
    Gallery { tip: at, forward: grain.perpendicular(), course: :across },
    Gallery { tip: at, forward: grain.perpendicular() * -1, course: :across },
  ]
}

// Takes a lane for a gallery that was only proposed. Returns false if there's no room for it.
pub fn Gallery.begin(edit self, survey: Survey, edit lanes: Lanes, edit rng: Rng) -> Bool {
  spacing = walls.spacing_under(walls.rock_at(survey, @tip) else return false)

  // A neighbor that has only just begun may be a little ahead or behind, where the tunnel slants,
  // or may be coming the other way from across the block.
  for ahead in 1..(spacing - 1).to_int_clamped(0, 20) {
    if lanes.is_crowded(@course, @tip + @forward * (F32(ahead) + 0.5), @forward, spacing * 0.8) {
      return false
    }
  }

  for ahead in [lane_gap, lane_gap + 1] { lanes.mark(@course, @tip + @forward * ahead) }
  @to_junction = spacing

  // Now and then a gang drives a trial heading, in case there's more salt beyond the marl.
  @hope = if rng.chance(0.12) { F32(rng.between(6, 18)) } else { 1 }
  true
}

// Chooses the next cell to cut, or none once the gallery has ended. Any branches that it proposes
// on the way are added to `branches`.
pub fn Gallery.next_cut(
  edit self,
  survey: Survey,
  lantern: Lantern,
  edit lanes: Lanes,
  edit branches: List<Gallery>,
) -> Cell? {
  loop {
    if walls.nearest_workable(survey, @tip, half_width) is some(cell) { return cell }
    rock = try walls.rock_at(survey, @tip)
    if @has_ended(survey) { return none }
    lanes.mark(@course, @tip)
    @steer(survey, rock, lantern)
    @tip += @forward * stride
    @length += stride
    @take_stock(rock, lanes, edit branches)
  }
}

fn Gallery.has_ended(self, survey: Survey) -> Bool {
  is_blocked = not @is_open_ahead(survey, 0)
  has_joined = @is_joining and [2, 3, 4].all(strides => @is_open_ahead(survey, strides))
  is_blocked or has_joined or @hope <= 0 or @length > longest or places.margin(@tip) < 3
}

fn Gallery.is_open_ahead(self, survey: Survey, strides: Int) -> Bool {
  survey.is_open(places.cell_under(@tip + @forward * (stride * F32(strides))))
}

fn Gallery.steer(edit self, survey: Survey, rock: Rock, lantern: Lantern) {
  grain = walls.grain_of(rock)
  line = if @course == :along { grain } else { grain.perpendicular() }
  onward = if line.dot(@forward) < 0 { line * -1 } else { line }
  wanted = onward + walls.toward_richer(survey, @tip) * 0.2 + lantern.pull(@tip) * 0.35
  @forward = @forward.mix(wanted, 0.35).normalize() else onward
}

fn Gallery.take_stock(edit self, rock: Rock, lanes: Lanes, edit branches: List<Gallery>) {
  spacing = walls.spacing_under(rock)

  // Where the folds squeeze two galleries together, one of them stops at the next that it meets.
  if not @is_joining
      and lanes.is_crowded(@course, @tip + @forward * (lane_gap * 2), @forward, spacing * 0.55) {
    (@is_joining, @hope) = (true, spacing)
  }

  @to_junction -= stride
  if @is_joining or rock.salt < walls.paying_salt {
    @hope -= stride
  } else if @to_junction <= 0 {
    @to_junction += spacing / 2
    for side in [@forward.perpendicular(), @forward.perpendicular() * -1] {
      branches.push(Gallery { tip: @tip, forward: side, course: @course.other() })
    }
  }
}
