// The mine by lamplight: rose and white floors, dark rock, and pillars that glow.
import shading { Rgb, Vec2, floor, fract, noise, random, rgb, saturate, sin, smoothstep, vec2 }
import ../geology { Geology }
import ./chart { Reading, Textures }
import ./scene { Scene }

const night = rgb(0.007, 0.005, 0.014)
const wine = rgb(0.09, 0.012, 0.04)
const marl = rgb(0.2, 0.21, 0.3)
const white_salt = rgb(0.86, 0.78, 0.8)
const rose_salt = rgb(0.72, 0.14, 0.24)

pub fn color_at(at: Vec2, scene: Scene, textures: Textures, geology: Geology) -> Rgb {
  (near, wide) = (chart.read(textures.near, at), chart.read(textures.wide, at))
  layer = geology.layer(at)

  // The light comes from the top left, so the walls on that side shade the floor.
  shade = 0.5 + 0.5 * smoothstep(0.15, 0.75, chart.read(textures.near, at - 0.45).open)
  ground = floor_color(at, layer, near) * shade
  rock_color(at, layer, wide).mix(ground, scene.inside((0.52 - near.open) * 2))
}

// The folds show faintly in the dark, but nothing there says where the salt is.
fn rock_color(at: Vec2, layer: F32, wide: Reading) -> Rgb {
  folds = noise(vec2(layer * 0.22, 0)) * 0.7 + noise(vec2(layer * 0.9, 7)) * 0.4
  night * (0.45 + folds + noise(at * 1.7) * 0.2) + wine * (wide.open * wide.richness * 1.5)
}

fn floor_color(at: Vec2, layer: F32, near: Reading) -> Rgb {
  bands = noise(vec2(layer * 0.45, 3)) * 0.65 + noise(vec2(layer * 1.7, 9) + at * 0.12) * 0.35
  rose = rose_salt.mix(white_salt, smoothstep(0.45, 0.95, bands) * 0.6)
  salt = white_salt.mix(rose, smoothstep(0.52, 0.92, near.richness))
  marl.mix(salt, smoothstep(0.05, 0.42, near.richness)) * (0.88 + bands * 0.24)
}
