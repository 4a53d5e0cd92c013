// The mine as its engineer sees it: each piece of roof is colored by how near it is to its limit.
import shading { Rgb, Vec2, rgb, smoothstep }
import ./chart { Textures }
import ./scene { Scene }

const rock = rgb(0.006, 0.007, 0.016)
const pillar = rgb(1, 0.6, 0.12)
const easy = rgb(0.015, 0.09, 0.22)
const working = rgb(0.2, 0.08, 0.42)
const stretched = rgb(0.9, 0.12, 0.3)
const at_limit = rgb(1, 0.9, 0.9)

pub fn color_at(at: Vec2, scene: Scene, textures: Textures) -> Rgb {
  near = chart.read(textures.near, at)
  roof = easy
    .mix(working, smoothstep(0.3, 0.55, near.strain))
    .mix(stretched, smoothstep(0.52, 0.8, near.strain))
    .mix(at_limit, smoothstep(0.78, 0.97, near.strain))
  standing = (rock * (1 + scene.survey_grid(at) * 1.6)).mix(pillar, near.pillar())
  standing.mix(roof, scene.inside(near.depth_in_rock()))
}
