// The grain of the salt. It's made of interlocking crystals, and each one catches the light in
// turn.
import shading { Vec2, exp, floor, random, saturate, sin, smoothstep, vec2 }
import ./scene { Scene }

const crystal_size = 1.1
const glint_spacing = 3.4

// Four random numbers belong to each square of a lattice, starting from this seed.
pub fn seed_of(square: Vec2) -> Int {
  (square.x * 4 + square.y * 4096).to_int_clamped(-9_999_999, 9_999_999)
}

// How bright the crystal at a point is, from -1 to 1. It fades to 0 where crystals are too small to
// see, or they would shimmer as the view moves.
pub fn facet(at: Vec2, scene: Scene) -> F32 {
  place = at.rotate(vec2(0.8, 0.6)) / crystal_size
  var least: F32 = 9, tilt: F32 = 0
  for k in 0..4 {
    square = (place - 0.5).map(floor) + vec2(F32(k % 2), F32(k / 2))
    seed = seed_of(square)
    distance = (square + vec2(random(seed), random(seed + 1)) * 0.8 + 0.1 - place).length_squared()
    if distance < least { (least, tilt) = (distance, random(seed + 2)) }
  }

  sin(tilt * 60 + scene.time * 0.5) * smoothstep(0.7, 0.1, scene.pixel)
}

// The light of the four-pointed stars that flash here and there.
pub fn glint(at: Vec2, scene: Scene) -> F32 {
  (center, seed) = glint_near(at)
  flash = saturate(sin(scene.time * (0.4 + random(seed + 2)) + random(seed + 3) * 90)).powi(24)
  apart = (at - center).abs() / (0.07 + scene.pixel * 0.6)
  rays =
    exp(-min(apart.x, apart.y).powi(2) * 4) * saturate(1 - (at - center).length() / 1.15).powi(2)
  (exp(-apart.length_squared()) + rays) * flash * 1.8
}

// The place and the seed of the one star that can shine on a point.
pub fn glint_near(at: Vec2) -> (Vec2, Int) {
  square = (at / glint_spacing).map(floor)
  seed = seed_of(square)
  ((square + vec2(random(seed), random(seed + 1)) * 0.4 + 0.3) * glint_spacing, seed)
}
