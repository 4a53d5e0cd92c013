// What every shader is told about the frame that it's drawing.
import shading { Camera2d, Vec2, modulo, saturate, smoothstep }
import ../miners/lantern { Lantern }
import ../places

// `pixel` is the width of one of the screen's pixels, in cells, and `css_pixel` is that of one of
// the page's. `seconds` have passed since the last frame, whether or not the mine is paused.
pub data Scene {
  camera: Camera2d,
  pixel: F32,
  css_pixel: F32,
  time: F32,
  seconds: F32,
  lantern: Lantern,
}

// How much of a pixel a line covers, if it's `distance` cells away and `pixels` wide.
pub fn Scene.line(self, distance: F32, pixels: F32) -> F32 {
  smoothstep(pixels / 2 + 0.6, pixels / 2 - 0.6, distance.abs() / @pixel)
}

// How much of a pixel a shape covers, if the pixel is `distance` cells outside its edge.
pub fn Scene.inside(self, distance: F32) -> F32 { smoothstep(0.7, -0.7, distance / @pixel) }

// The surveyor's grid has a line every hundred meters.
pub fn Scene.survey_grid(self, at: Vec2) -> F32 {
  apart = at.map(cells => modulo(cells - 15, 50) - 25).abs()
  @line(min(apart.x, apart.y), 1)
}

// A texture's edge goes on for ever, but beyond the bed there's only rock. So what's read from one
// is faded by this, which goes from 1 to 0 across the edge.
pub fn share_on_bed(at: Vec2) -> F32 { smoothstep(-0.5, 0.5, places.margin(at)) }

pub fn distance_to_segment(at: Vec2, from: Vec2, to: Vec2) -> F32 {
  share = saturate((at - from).dot(to - from) / max((to - from).length_squared(), 0.0001))
  (at - from.mix(to, share)).length()
}
