// The mine by lamplight: rose and white floors, dark rock, and pillars that glow.
import shading {
  Rgb, Vec2, black, exp, floor, noise, random, rgb, saturate, sin, smoothstep, vec2, white,
}
import ../geology { Geology }
import ../places
import ./chart { Reading, Textures }
import ./scene { Scene }

const night = rgb(0.007, 0.005, 0.014)
const wine = rgb(0.09, 0.012, 0.04)
const marl = rgb(0.2, 0.21, 0.3)
const white_salt = rgb(0.95, 0.83, 0.9)
const blush_salt = rgb(0.85, 0.34, 0.52)
const rose_salt = rgb(0.36, 0.035, 0.14)
const ember = rgb(0.16, 0.012, 0.01)
const amber = rgb(1.3, 0.5, 0.07)

const crystal_spacing = 2.2

pub fn color_at(at: Vec2, scene: Scene, textures: Textures, geology: Geology) -> Rgb {
  (near, wide) = (chart.read(textures.near, at), chart.read(textures.wide, at))
  layer = geology.layer(at)

  // The light comes from the top left, so the walls on that side shade the floor.
  shade = 0.5 + 0.5 * smoothstep(0.15, 0.75, chart.read(textures.near, at - 0.45).open)
  pillar_light = amber * (wide.required * 3.2)
  ground = salt_color(at, layer, near.richness) * (pillar_light + 0.92) * shade
    + pillar_light * (wide.required * 2.2)
    + white * (glitter(at, scene) * near.richness * smoothstep(0.3, 0.9, wide.open))
  rock = (rock_color(at, layer, wide) + glimpse(at, layer, scene, geology)).mix(
    pillar_color(at, scene, near),
    near.pillar(),
  )
  rock.mix(ground, scene.inside(near.depth_in_rock()))
}

// A pillar is lit from within like a salt lamp, so it's palest at its heart.
fn pillar_color(at: Vec2, scene: Scene, near: Reading) -> Rgb {
  breath = 1 + 0.22 * sin(scene.time * 1.3 - (at - places.middle).length() * 0.09)
  heart = smoothstep(0.42, 0.02, near.open)
  ember.mix(amber, smoothstep(0.55, 0.36, near.open)).mix(rgb(1.9, 1.35, 0.55), heart * heart)
    * breath
}

// Each small square of floor has one crystal, which catches the light now and then.
fn glitter(at: Vec2, scene: Scene) -> F32 {
  square = (at / crystal_spacing).map(floor)
  seed = (square.x * 4 + square.y * 2048).to_int_clamped(0, 9_999_999)
  crystal = (square + vec2(random(seed), random(seed + 1)) * 0.5 + 0.25) * crystal_spacing
  flash = saturate(sin(scene.time * (0.4 + random(seed + 2)) + random(seed + 3) * 90)).powi(40)
  apart = (at - crystal).abs() / (0.07 + scene.pixel * 0.55)
  star = exp(-apart.length_squared()) + exp(-apart.x * apart.y * 9 - apart.length() * 0.9) * 0.6
  star * (0.02 + flash * 2.2)
}

// The folds show faintly in the dark, but nothing there says where the salt is.
fn rock_color(at: Vec2, layer: F32, wide: Reading) -> Rgb {
  folds = noise(vec2(layer * 0.22, 0)) * 0.7 + noise(vec2(layer * 0.9, 7)) * 0.4
  night * (0.45 + folds + noise(at * 1.7) * 0.2) + wine * (wide.open * wide.richness * 1.5)
}

// The lantern lets the visitor see a little way into the bed, as the miners never can.
fn glimpse(at: Vec2, layer: F32, scene: Scene, geology: Geology) -> Rgb {
  light = scene.lantern.light(at)
  if light == 0 { return black }
  richness = geology.richness(at)
  tint = rgb(0.012, 0.016, 0.035)
    .mix(rgb(0.1, 0.07, 0.19), smoothstep(0.1, 0.45, richness))
    .mix(rgb(0.36, 0.035, 0.13), smoothstep(0.55, 0.9, richness))
  tint * (light * light * (0.35 + bands(at, layer) * 1.2 + glitter(at, scene) * richness * 3))
}

// The salt was laid down a season at a time, in bands that are paler and darker.
fn bands(at: Vec2, layer: F32) -> F32 {
  noise(vec2(layer * 0.45, 3)) * 0.65 + noise(vec2(layer * 1.7, 9) + at * 0.12) * 0.35
}

fn salt_color(at: Vec2, layer: F32, richness: F32) -> Rgb {
  paleness = bands(at, layer)
  rose = rose_salt.mix(blush_salt, smoothstep(0.38, 0.95, paleness))
  salt = white_salt
    .mix(blush_salt, smoothstep(0.5, 0.72, richness))
    .mix(rose, smoothstep(0.66, 0.95, richness))
  marl.mix(salt, smoothstep(0.05, 0.42, richness)) * (0.88 + paleness * 0.24)
}
