// The visitor's lantern, which tells the miners where to try. It tells them nothing about the rock.
import shading { Vec2, smoothstep }

const radius = 44

pub data Lantern { at: Vec2 = Vec2.zero(), is_lit: Bool = false }

// How brightly it shines on a point, from 0 to 1.
pub fn Lantern.light(self, point: Vec2) -> F32 {
  if @is_lit { smoothstep(radius, 4, (point - @at).length()) } else { 0 }
}

pub fn Lantern.pull(self, point: Vec2) -> Vec2 { (@at - point).normalize_or_zero() * @light(point) }
