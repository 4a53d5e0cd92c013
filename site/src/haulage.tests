import ./helpers/cells { at }

// A tunnel from the shaft at (10, 10) that goes east, south and back west, with a cart at its end.
fn horseshoe() -> Haulage {
  var haulage = Haulage(at(10, 10))
  for x in 10..40 { haulage.add_floor(at(x, 10), 0) }
  for y in 10..20 { haulage.add_floor(at(40, y), 0) }
  for x in reverse 11..41 { haulage.add_floor(at(x, 20), 0) }
  haulage.unloaded_tonnes = tonnes_per_cart - 20
  haulage.add_floor(at(10, 20), 20)
  haulage
}

test "a cart keeps to the tunnels, and leaves by the shaft" {
  var haulage = horseshoe(), farthest_east: F32 = 0
  for _ in 0..300 {
    haulage.step(1.0 / 30.0)
    for cart in haulage.carts {
      expect haulage.floor.any(cell => places.distance(cell, cart.at) < 0.8)
      farthest_east = max(farthest_east, cart.at.x)
    }
  }

  expect farthest_east > 39 and haulage.carts.is_empty()
}

test "a cart takes a short cut that was dug later" {
  var long_way = horseshoe(), short_way = horseshoe()
  for y in 11..20 { short_way.add_floor(at(10, y), 0) }
  for _ in 0..45 {
    long_way.step(1.0 / 30.0)
    short_way.step(1.0 / 30.0)
  }

  expect long_way.carts.size == 1 and short_way.carts.is_empty()
}
