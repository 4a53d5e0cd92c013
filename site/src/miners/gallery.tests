import shading { vec2 }
import ../rules/roof { Roof }

// All of it has been seen, and it gets richer to the south if it's `graded`.
fn seen_ground(is_graded: Bool) -> Survey {
  seen: List<Rock?> = List.filled_by(grid.cell_count, cell => {
    Rock { salt: if is_graded { min(grid.row(cell), 25) } else { 12 }, span: 9 }
  })

  Survey { seen, required: List.filled(grid.cell_count, false), roof: Roof() }
}

fn eastward(x: F32, y: F32) -> Gallery {
  Gallery { tip: vec2(x, y), forward: vec2(1, 0), course: :along }
}

test "a gallery doesn't begin close beside another, even one that's a little ahead or behind" {
  var lanes = Lanes(), rng = random.new(1)
  var first = eastward(50, 50)
  var near = eastward(50 + F32(each(-2, 0, 2)), 56)
  var far = eastward(50, 62)
  ground = seen_ground(is_graded: false)
  expect first.begin(ground, edit lanes, edit rng)
  expect not near.begin(ground, edit lanes, edit rng)
  expect far.begin(ground, edit lanes, edit rng)
}

test "a gallery leans toward its richer wall" {
  var even = eastward(50.5, 15.5), graded = eastward(50.5, 15.5)
  even.steer(seen_ground(is_graded: false), Rock { salt: 12, span: 9 }, Lantern {})
  graded.steer(seen_ground(is_graded: true), Rock { salt: 15, span: 9 }, Lantern {})
  expect even.forward.y == 0 and graded.forward.y > 0.02
}
