// How a bed of salt lies: flat seams that were rippled and pushed up into domes.
import math { tau }
import shading { Vec2, direction, exp, mix, noise, random, sin, smoothstep, vec2 }
import ./places
import ./rules/grid
import ./rules/mine { Bed }
import ./rules/roof { longest_span, shortest_span }
import ./rules/survey { Rock, pure_salt }

// A dome with a negative `lift` is a basin.
pub data Dome { at: Vec2, radius: F32, lift: F32 }

// `strike` is the way that the seams ran before they were folded. `offset` gives each bed its own
// part of the noise.
pub data Geology { strike: Vec2, offset: Vec2, domes: [Dome; 3] }

pub fn Geology.new(seed: u32) -> Geology {
  first = Int(seed) * 20
  Geology {
    strike: direction(random(first) - 0.5),
    offset: vec2(random(first + 1), random(first + 2)) * 90,
    domes: [dome(first + 3, 0.22, 1), dome(first + 7, 0.5, -1), dome(first + 11, 0.78, 1)],
  }
}

fn dome(seed: Int, across: F32, sign: F32) -> Dome {
  Dome {
    at: vec2(across + random(seed) * 0.1 - 0.05, 0.25 + random(seed + 1) * 0.5) * places.size,
    radius: 60 + random(seed + 2) * 25,
    lift: sign * (105 + random(seed + 3) * 50),
  }
}

// Which layer of the bed the mine's level meets at a point, as its depth before the folding.
pub fn Geology.layer(self, at: Vec2) -> F32 {
  (along, across) = (@strike.dot(at - places.middle), @strike.cross(at - places.middle))
  var layer =
    across + sin(along / 47 + @offset.x) * 17 + sin(along / 19 + across / 60 + @offset.y) * 3
  for fold in @domes {
    layer += fold.lift * exp(-(at - fold.at).length_squared() / (fold.radius * fold.radius))
  }

  layer
}

// How much of the rock is salt, from 0 to 1. The shaft was sunk in good ground.
pub fn Geology.richness(self, at: Vec2) -> F32 {
  near_shaft = smoothstep(42, 8, (at - places.middle).length())
  promise = near_shaft * 0.45 + max(@pocket(at), 0)
  seam = sin(@layer(at) / 10.5 + @offset.y) * 0.5 + 0.5
  grade = smoothstep(0.25, 0.72, seam * 0.6 + noise(at / 55 + @offset) * 0.4 + promise)
  mix(0.04, mix(0.48, 1, grade), smoothstep(0, 0.16, @body(at) + near_shaft))
}

// This is above zero inside the salt, which has a ragged edge and islands of barren marl.
fn Geology.body(self, at: Vec2) -> F32 {
  outward = (at - places.middle) / places.middle
  inside = 0.8 - (outward * outward).length() + (noise(at / 42 - @offset) - 0.5) * 0.42
  clear_of_marl = 0.86 - noise(at.rotate(vec2(0.8, 0.6)) / 48 + @offset * 2)
  max(min(inside, clear_of_marl), @pocket(at))
}

// The two eastern corners each have a small pocket, for the visitor to find if the miners don't.
fn Geology.pocket(self, at: Vec2) -> F32 {
  from_pocket = vec2(places.size.x - at.x - 30, min(at.y, places.size.y - at.y) - 24)
  radius = 12 + noise(at / 23 + @offset) * 14
  (radius - (from_pocket * vec2(0.8, 1)).length()) / 30
}

// How strong the roof is, from 0 to 1.
fn Geology.strength(self, at: Vec2) -> F32 {
  smoothstep(0.05, 1, noise(at.rotate(vec2(0.6, 0.8)) / 75 + @offset * 3))
}

fn Geology.rock(self, at: Vec2) -> Rock {
  layer = @layer(at)
  dip = vec2(@layer(at + vec2(0.5, 0)) - layer, @layer(at + vec2(0, 0.5)) - layer)
  Rock {
    salt: (@richness(at) * F32(pure_salt)).round().to_int_clamped(0, pure_salt),
    span: mix(4.9, F32(longest_span), @strength(at))
      .round()
      .to_int_clamped(shortest_span, longest_span),
    grain: u8.wrap((dip.x.atan2(-dip.y) / tau * 256).round().to_int_clamped()),
  }
}

pub fn Geology.bed(self) -> Bed {
  List.filled_by(grid.cell_count, cell => @rock(places.center_of(cell)))
}
