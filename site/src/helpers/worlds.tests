// Mines that no visitor has touched.
import ../world { World }

pub fn worked_for(bed: u32, seconds: F64) -> World {
  var world = World(bed)
  world.run(seconds)
  world
}

// Ten minutes is enough for all but a few beds.
pub fn worked_out(bed: u32) -> World {
  world = worked_for(bed, 600)
  expect world.is_worked_out()
  world
}
