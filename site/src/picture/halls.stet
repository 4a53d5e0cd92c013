// The mine by lamplight: rose and white floors, dark rock, and pillars that glow.
import shading { Rgb, Vec2, black, noise, rgb, sin, smoothstep, vec2, white }
import ../geology { Geology }
import ../places
import ./chart { Reading, Textures }
import ./crystals
import ./scene { Scene }

const night = rgb(0.007, 0.005, 0.014)
const wine = rgb(0.07, 0.009, 0.032)
const marl = rgb(0.2, 0.21, 0.3)
const white_salt = rgb(0.95, 0.83, 0.9)
const blush_salt = rgb(0.85, 0.34, 0.52)
const rose_salt = rgb(0.4, 0.04, 0.15)
const dusk = rgb(0.62, 0.45, 0.62)
const ember = rgb(0.2, 0.016, 0.01)
const amber = rgb(1.3, 0.5, 0.07)
const pale_amber = rgb(1.9, 1.1, 0.4)

// What's known about the point that one pixel shows.
type Spot { at: Vec2, layer: F32, near: Reading, wide: Reading, facet: F32, glint: F32 }

pub fn color_at(at: Vec2, scene: Scene, textures: Textures, geology: Geology) -> Rgb {
  spot = Spot {
    at,
    layer: geology.layer(at),
    near: chart.read(textures.near, at),
    wide: chart.read(textures.wide, at),
    facet: crystals.facet(at, scene),
    glint: crystals.glint(at, scene),
  }

  // The light comes from the top left, so the walls on that side shade the floor.
  shade = 0.5 + 0.5 * smoothstep(0.15, 0.75, chart.read(textures.near, at - 0.45).open)
  (spot.rock_color() + spot.glimpse(scene, geology))
    .mix(spot.pillar_color(scene.time), spot.near.pillar())
    .mix(spot.floor_color() * shade, scene.inside(spot.near.depth_in_rock()))
}

// The folds show faintly in the dark, but nothing there says where the salt is.
fn Spot.rock_color(self) -> Rgb {
  folds = noise(vec2(@layer * 0.22, 0)) * 0.7 + noise(vec2(@layer * 0.9, 7)) * 0.4
  night * (0.55 + folds + @facet * 0.06)
    + wine * (@wide.open * @wide.richness * (1.5 + @facet * 0.4))
}

// The lantern lets the visitor see into the bed, as the miners never can. It's dim beside the
// workings, where it might be taken for floor.
fn Spot.glimpse(self, scene: Scene, geology: Geology) -> Rgb {
  light = scene.lantern.light(@at).powi(2) * (0.1 + smoothstep(0.3, 0, @wide.open) * 0.7)
  if light == 0 { return black }
  richness = geology.richness(@at)
  tint = rgb(0.012, 0.016, 0.035)
    .mix(rgb(0.1, 0.07, 0.19), smoothstep(0.1, 0.45, richness))
    .mix(rose_salt, smoothstep(0.55, 0.9, richness))
  tint * (light * (0.35 + @bands() * 1.1 + @facet * 0.15 + @glint * richness * 3))
}

// A pillar is lit from within like a salt lamp, so it's palest at its heart. Slow waves of light
// spread over the pillars from the shaft.
fn Spot.pillar_color(self, time: F32) -> Rgb {
  wave = 0.22 * sin(time * 1.3 - (@at - places.middle).length() * 0.09)
  heart = smoothstep(0.42, 0.02, @near.open).powi(2)
  ember.mix(amber, smoothstep(0.57, 0.36, @near.open)).mix(pale_amber, heart)
    * (1 + wave + @facet * 0.25)
}

// A hall dims toward the middle of each vault, which leaves every pillar in a pool of light.
fn Spot.floor_color(self) -> Rgb {
  is_hall = smoothstep(0.45, 0.9, @wide.open)
  vault = white.mix(dusk, is_hall * smoothstep(0.3, 0.9, @near.strain))
  pillar_light = amber * (min(@wide.in_pillar, 0.085) * 2.6)
  @salt_color() * (pillar_light + vault * (0.93 + @facet * (0.04 + is_hall * 0.13)))
    + pillar_light * (smoothstep(0.62, 0.15, @near.strain) * 0.9)
    + white * (@glint * @near.richness * (0.3 + is_hall * 0.7))
}

fn Spot.salt_color(self) -> Rgb {
  (richness, paleness) = (@near.richness, @bands())
  rose = rose_salt.mix(blush_salt, smoothstep(0.38, 1, paleness))
  salt = white_salt
    .mix(blush_salt, smoothstep(0.5, 0.72, richness))
    .mix(rose, smoothstep(0.66, 0.95, richness))
  marl.mix(salt, smoothstep(0.05, 0.42, richness)) * (0.88 + paleness * 0.24)
}

// The salt was laid down a season at a time, in bands that are paler and darker.
fn Spot.bands(self) -> F32 {
  noise(vec2(@layer * 0.45, 3)) * 0.65 + noise(vec2(@layer * 1.7, 9) + @at * 0.12) * 0.35
}
