test "a mine left to itself has hundreds of faces, and is worked out in the end" {
  set_time_limit(2m)
  var world = World(each(1, 2, 3)), most_faces = 0
  for _ in 0..60 {
    world.run(10.0)
    most_faces = max(most_faces, world.figures().faces)
  }

  expect most_faces >= 200 and world.figures().faces == 0
  expect world.figures().refused == world.mine.survey.required.count(is_required => is_required)
  expect world.figures().hauled + world.figures().in_ground
    == world.geology.bed().sum(rock => rock.salt)
}

test "the frame rate makes no difference to what's dug" {
  var smooth = World(1), jerky = World(1)
  for _ in 0..2001 { smooth.run(0.01) }
  jerky.run(20.01)
  expect smooth.figures() == jerky.figures()
}
