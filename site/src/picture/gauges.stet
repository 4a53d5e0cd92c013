// Circles that show how far a roof can span: one under the pointer, and one that spreads from each
// new pillar.
import gpu
import graphics { RenderPass }
import shading { Quad, Rgba, Vec2, rgb, smoothstep }
import ../inspection { Finding }
import ../world { Refusal, refusal_seconds }
import ./lamps { flame }
import ./scene { Scene, distance_to_segment }

const outline = rgb(0.005, 0.01, 0.04)
const gold = rgb(1, 0.72, 0.25)

data Gauge { at: Vec2, support: Vec2, span: F32 }

pub fn draw_finding(edit pass: RenderPass, finding: Finding?, scene: Scene) {
  some(:roof(at, support, span)) = finding else return
  pass.draw_quads(
    gpu.Buffer.of([Gauge { at, support, span: F32(span) }]),
    :alpha,
    gauge => Quad.square(gauge.at, gauge.span + scene.pixel * 6),
    (pixel, gauge) => gauge.color_at(pixel.position_2d(), scene),
  )
}

// The lines have a dark edge, so that they show on a floor of any color.
fn Gauge.color_at(self, at: Vec2, scene: Scene) -> Rgba {
  outside = (at - @at).length() - @span
  to_dot = max((at - @support).length() - scene.pixel * 2.5, 0)
  to_line = min(min(outside.abs(), to_dot), distance_to_segment(at, @at, @support))
  outline.mix(flame, scene.line(to_line, 1.8))
    .with_alpha(max(scene.line(to_line, 3.6), scene.inside(outside) * 0.2))
}

pub fn draw_refusals(edit pass: RenderPass, refusals: [Refusal], scene: Scene) {
  pass.draw_quads(
    gpu.Buffer.of(refusals),
    :alpha,
    refusal => Quad.square(refusal.at, refusal.span + 1),
    (pixel, refusal) => {
      outside = (pixel.position_2d() - refusal.at).length() - refusal.radius()
      wake = scene.inside(outside) * smoothstep(-3, 0, outside) * 0.3
      gold.with_alpha(
        max(scene.line(outside, 1.6), wake) * smoothstep(refusal_seconds, 0.3, refusal.age)
      )
    },
  )
}
