// The miners' record of where their galleries run, which keeps parallel ones a block apart.
import shading { Vec2 }
import ../places
import ../rules/grid

// A gallery runs either along the grain of the rock or across it.
pub type Course = along | across

pub fn Course.other(self) -> Course {
  if self == :along { :across } else { :along }
}

// Each cell has a bit for each course.
pub type Lanes { taken: List<u8> } where taken.size == grid.cell_count

pub fn Lanes.new() -> Lanes { Lanes { taken: List.filled(grid.cell_count, 0) } }

fn bit(course: Course) -> u8 {
  if course == :along { 1 } else { 2 }
}

pub fn Lanes.mark(edit self, course: Course, point: Vec2) {
  for cell in places.cells_within(1.1, point) { @taken[cell] |= bit(course) }
}

pub fn Lanes.has(self, course: Course, point: Vec2) -> Bool {
  (@taken[places.cell_under(point)] & bit(course)) != 0
}

// Whether a gallery on this course passes within `clearance` to either side of a point.
pub fn Lanes.is_crowded(self, course: Course, point: Vec2, forward: Vec2, clearance: F32) -> Bool {
  reach = (clearance - 1).round().to_int_clamped(0, 20)
  for side in -reach..=reach {
    if @has(course, point + forward.perpendicular() * F32(side)) { return true }
  }

  false
}
