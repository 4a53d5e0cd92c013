// The mine as a plan, in white on rose paper, which is where it looks most like lace.
import shading { Rgb, Vec2, mix, noise, rgb, sin, smoothstep, vec2 }
import ../geology { Geology }
import ../places
import ./chart { Textures }
import ./scene { Scene }

const paper = rgb(0.36, 0.06, 0.13)
const ink = rgb(0.98, 0.93, 0.9)
const wash = rgb(0.86, 0.5, 0.56)
const gilt = rgb(1, 0.62, 0.16)

pub fn color_at(at: Vec2, scene: Scene, textures: Textures, geology: Geology) -> Rgb {
  (near, wide) = (chart.read(textures.near, at), chart.read(textures.wide, at))

  // Walls are drawn in solid white, and the halls between them are washed and cross-hatched.
  weave = smoothstep(-0.3, 0.7, min(sin((at.x + at.y) * 2.2), sin((at.x - at.y) * 2.2)))
  hatching = mix(weave, 0.25, smoothstep(0.4, 0.8, scene.pixel))
  is_hall = smoothstep(0.88, 0.99, near.open) * smoothstep(0.5, 0.8, wide.open)
  workings = ink.mix(wash, is_hall * near.richness * (0.25 + hatching * 0.9))

  // Each required pillar has a dot of gold.
  shadow = 1 - chart.read(textures.near, at - 0.6).open * 0.35 - wide.open * 0.3
  standing = (paper_color(at, scene).mix(wash, watermark(at, scene, geology)) * shadow).mix(
    gilt,
    near.pillar() * smoothstep(0.27, 0.17, near.open),
  )
  standing.mix(workings, scene.inside(near.depth_in_rock() + 0.2))
}

// Held up to the lantern, the paper shows where there's still salt.
fn watermark(at: Vec2, scene: Scene, geology: Geology) -> F32 {
  light = scene.lantern.light(at)
  if light == 0 { 0 } else { (light * geology.richness(at)).powi(2) * 0.45 }
}

fn paper_color(at: Vec2, scene: Scene) -> Rgb {
  fibers =
    noise(at * vec2(2.3, 0.7)) * 0.07 + noise(at * vec2(0.6, 2.1)) * 0.07 + noise(at / 40) * 0.12
  faded = smoothstep(2, 0.3, ((at - places.middle) / places.middle).length())
  (paper * (0.5 + fibers + faded * 0.42)).mix(wash, scene.survey_grid(at) * 0.1)
}
