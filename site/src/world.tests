fn World.run(edit self, seconds: Int) {
  for _ in 0..seconds * 30 { @step(1.0 / 30.0) }
}

test "a mine grows by itself" {
  var world = World(1)
  world.run(60)
  expect world.crew.faces.size > 30 and world.mine.hauled > 20_000
}
