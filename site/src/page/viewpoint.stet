// Which part of the bed the window shows.
import shading { Camera2d, Vec2, vec2 }
import extra/gestures { Motion }
import extra/zoomable/zoom { Extent, Zoom }
import ../places

pub const closest = 8.0
const opening_scale = 3.6

// How many cells of rock to keep in sight beyond the farthest cut.
const surround: F32 = 26

// The view pulls back as the mine grows, until the visitor moves it. `width` and `height` are the
// canvas's, in the pixels that pointer events use.
pub type Viewpoint {
  pub readonly zoom: Zoom = Zoom(scale: opening_scale),
  is_following: Bool = true,
  pub readonly width: F64 = 1,
  pub readonly height: F64 = 1,
}

pub fn Viewpoint.new() -> Viewpoint { Viewpoint {} }

pub fn Viewpoint.resize(edit self, width: F64, height: F64) { (@width, @height) = (width, height) }

pub fn Viewpoint.move(edit self, motion: Motion) {
  (across, down) = @extents()
  @zoom.follow(motion, across, down, closest)
  @is_following = false
}

// It goes back to the shaft, and pulls back from there as far as the mine needs.
pub fn Viewpoint.follow_again(edit self) {
  (@zoom, @is_following) = (Zoom(scale: @zoom.scale), true)
}

// `spread` is how far the mine reaches from the middle of the bed, across and down.
pub fn Viewpoint.keep_in_sight(edit self, spread: Vec2, seconds: F64) {
  if not @is_following { return }
  overflow = F64(((spread + surround) * 2 / @camera().size).max_abs_component())
  if overflow > 1 {
    @zoom = Zoom(scale: @zoom.scale / overflow.pow(min(seconds * 0.6, 1.0)))
  }
}

pub fn Viewpoint.point_under(self, x: F64, y: F64) -> Vec2 {
  (across, down) = @extents()
  share_across = zoom.point_at(x, @zoom.x, @zoom.scale, across)
  share_down = zoom.point_at(y, @zoom.y, @zoom.scale, down)
  vec2(F32(share_across), F32(share_down)) * places.size
}

pub fn Viewpoint.camera(self) -> Camera2d {
  top_left = @point_under(0, 0)
  Camera2d { top_left, size: @point_under(@width, @height) - top_left }
}

// At a scale of 1, the whole bed just fits in the window.
fn Viewpoint.extents(self) -> (Extent, Extent) {
  size = places.size.to_f64()
  cell_pixels = min(@width / size.x, @height / size.y)
  (Extent(@width, size.x * cell_pixels), Extent(@height, size.y * cell_pixels))
}
