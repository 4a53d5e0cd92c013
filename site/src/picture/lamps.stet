// The lamp at each working face, with the chips that fly from its picks.
import gpu
import graphics { RenderPass }
import shading { Quad, Rgba, Vec2, direction, exp, floor, fract, rgb, sin, white }
import ../miners/face { Face }
import ./scene { Scene }

// The flame is cold, so that it can't be mistaken for a pillar.
pub const flame = rgb(0.12, 0.72, 0.95)

const glow_radius = 4.0

data Lamp { at: Vec2, phase: F32 }

pub fn draw(edit pass: RenderPass, faces: [Face], scene: Scene) {
  pass.draw_quads(
    gpu.Buffer.of(faces.map(face => Lamp { at: face.lamp, phase: face.vigor * 500 })),
    :premultiplied,
    lamp => Quad.square(lamp.at, glow_radius),
    (pixel, lamp) => lamp.color_at(pixel.position_2d(), scene),
  )
}

fn Lamp.color_at(self, at: Vec2, scene: Scene) -> Rgba {
  (distance, radius) = ((at - @at).length(), 0.3 + scene.pixel * 1.2)
  flicker = 1 + 0.2 * sin(scene.time * 9 + @phase)
  glow = max(exp(-distance * 1.1) - exp(-glow_radius * 1.1), 0) * flicker * 0.8
  body = scene.inside(distance - radius)
  wick = scene.inside(distance - radius * 0.45) * 0.45
  (flame * glow + white * @chips(at, scene)).mix(flame + wick, body).with_alpha(body)
}

fn Lamp.chips(self, at: Vec2, scene: Scene) -> F32 {
  var light: F32 = 0
  for k in 0..3 {
    swings = scene.time * 1.3 + @phase + F32(k) / 3
    flight = fract(swings)
    chip = @at + direction(floor(swings) % 97 * 2.4 + F32(k) * 2) * (flight.sqrt() * 2.8)
    light += scene.inside((at - chip).length() - 0.1) * (1 - flight)
  }

  light
}
