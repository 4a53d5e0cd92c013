fn window(width: F64, height: F64) -> Viewpoint {
  var viewpoint = Viewpoint()
  viewpoint.resize(width, height)
  viewpoint
}

test "the view pulls back until it has all of a large mine, in a window of any shape" {
  var viewpoint = window(each(390.0, 960.0, 2400.0), 600)
  expect viewpoint.camera().top_left.x > 20
  for _ in 0..100 { viewpoint.keep_in_sight(places.middle, 0.5) }
  camera = viewpoint.camera()
  expect camera.top_left.x <= 0.01 and camera.top_left.y <= 0.01
  expect (F64(camera.size.x / camera.size.y) - viewpoint.width / 600).abs() < 0.001
}

test "a zoom keeps its point under the pointer, and the view then stays put" {
  var viewpoint = window(960, 600)
  before = viewpoint.point_under(700, 100)
  viewpoint.move(Motion { x: 700, y: 100, scale: 2 })
  viewpoint.keep_in_sight(places.middle, 1)
  expect (viewpoint.point_under(700, 100) - before).length() < 0.01
}

test "wherever the view was left, it has all of the mine in sight once it follows again" {
  var viewpoint = window(960, 600)
  viewpoint.move(Motion { x: 0, y: 0, dx: each(-900.0, 0.0, 900.0), scale: each(0.1, 0.6, 2.0) })
  viewpoint.follow_again()
  spread = each(vec2(10, 10), vec2(200, 120))
  for _ in 0..100 { viewpoint.keep_in_sight(spread, 0.5) }
  (first, last) = (viewpoint.point_under(0, 0), viewpoint.point_under(960, 600))
  expect first.max(places.middle - spread) == places.middle - spread
  expect last.min(places.middle + spread) == places.middle + spread
}
