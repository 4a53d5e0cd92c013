// The carts, and the winding wheel over the shaft that they run to.
import gpu
import graphics { RenderPass }
import shading { Quad, Rgba, Vec2, rgb, sin, vec2 }
import ../haulage { Cart }
import ./scene { Scene }

const iron = rgb(0.02, 0.012, 0.05)
const brass = rgb(0.95, 0.62, 0.2)
const load = rgb(1, 0.95, 0.95)

const half_cart = vec2(0.75, 0.5)
const wheel_radius = 2.6

pub fn draw(edit pass: RenderPass, carts: [Cart], shaft: Vec2, scene: Scene) {
  pass.draw_quads(
    gpu.Buffer.of(carts),
    :alpha,
    cart => Quad.square(cart.at, 1 + scene.pixel),
    (pixel, cart) => cart_color(pixel.position_2d(), cart, scene),
  )
  pass.draw_quads(
    gpu.Buffer.of([shaft]),
    :alpha,
    hub => Quad.square(hub, wheel_radius + 2),
    (pixel, hub) => wheel_color(pixel.position_2d() - hub, scene),
  )
}

fn cart_color(at: Vec2, cart: Cart, scene: Scene) -> Rgba {
  forward = cart.forward.normalize() else vec2(1, 0)
  offset = vec2(forward.dot(at - cart.at), forward.cross(at - cart.at))
  outside = (offset.abs() - half_cart + 0.25).max(Vec2.zero()).length() - 0.25
  heap = scene.inside((offset * vec2(0.55, 1)).length() - 0.28 + scene.pixel * 0.4)
  iron.mix(load, heap).with_alpha(scene.inside(outside))
}

fn wheel_color(offset: Vec2, scene: Scene) -> Rgba {
  (radius, angle) = (offset.length(), offset.y.atan2(offset.x) - scene.time * 0.8)
  spokes = scene.inside(max(sin(angle * 3).abs() * radius / 3 - 0.12, radius - wheel_radius))
  rim_and_hub = scene.inside(min((radius - wheel_radius).abs() - 0.22, radius - 0.7))
  iron.mix(brass, max(spokes, rim_and_hub)).with_alpha(scene.inside(radius - wheel_radius - 0.7))
}
