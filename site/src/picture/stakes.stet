// The stakes that roads have yet to reach, and the dashed cord that joins them.
import gpu
import graphics { RenderPass }
import shading { Quad, Rgba, Vec2, fract, saturate, step }
import ../miners/face { Face }
import ./lamps { flame }
import ./scene { Scene, distance_to_segment }

// There's a stake at `to`, and the last one of a road has a ring round it.
data Cord { from: Vec2, to: Vec2, is_last: Bool }

pub fn draw(edit pass: RenderPass, faces: [Face], scene: Scene) {
  pass.draw_quads(
    gpu.Buffer.of(faces.flat_map(face => cords_of(face))),
    :alpha,
    cord => Quad.stroke(cord.from, cord.to, 3 + scene.pixel * 2),
    (pixel, cord) => cord.color_at(pixel.position_2d(), scene),
  )
}

fn cords_of(face: Face) -> List<Cord> {
  :road(road) = face.work else return []
  List.filled_by(road.stakes.size, k => Cord {
    from: if k == 0 { road.tip } else { road.stakes[k - 1].at },
    to: road.stakes[k].at,
    is_last: k == road.stakes.size - 1,
  })
}

fn Cord.color_at(self, at: Vec2, scene: Scene) -> Rgba {
  to_stake = (at - @to).length()
  dashes = step(0.45, fract(to_stake / 3 + scene.time * 1.5))
  cord = scene.line(distance_to_segment(at, @from, @to), 1.2) * dashes
  stake = scene.inside(to_stake - 0.3 - scene.pixel * 1.2)
  ring = if @is_last { scene.line(to_stake - 2.4, 1.5) } else { 0 }
  flame.with_alpha(saturate(cord + stake + ring))
}
