// Carts, which find their own way from the faces to the shaft. They're only for show: the mine
// counts salt as hauled from the moment that it's cut.
import shading { Vec2, vec2 }
import ./places
import ./rules/grid { Cell }
import ./rules/survey { Tonnes }

const tonnes_per_cart = 420
const cells_a_second: F32 = 9

// How many cells' distances are checked again at each step.
const review_count = 150

const unreachable: F32 = 1e9

// A cart makes for the cell `toward`, and then picks the next. `forward` turns smoothly after it.
pub data Cart { at: Vec2, toward: Cell, forward: Vec2 = vec2(1, 0) }

// `distances` are by the shortest known way to the shaft. They only ever shrink, so each cell of
// `floor` keeps a neighbor that's nearer than it is, and no cart can get lost.
pub type Haulage {
  pub readonly carts: List<Cart> = [],
  shaft: Cell,
  distances: List<F32>,
  floor: List<Cell> = [],
  reviewed: Int = 0,
  unloaded_tonnes: Int = 0,
}

pub spec fn Haulage.has_floor(self, cell: Cell) -> Bool { @floor.has(cell) }

// Whether the salt that's waiting for a cart is what full loads leave over from this total.
pub spec fn Haulage.has_rest_of(self, hauled: Int) -> Bool {
  hauled >= 0 and @unloaded_tonnes == hauled % tonnes_per_cart
}

pub fn Haulage.new(shaft: Cell) -> Haulage {
  var distances = List.filled(grid.cell_count, unreachable)
  distances[shaft] = 0
  Haulage { shaft, distances }
}

// Adds a cell that has just been cut, and sends off a cart if that makes a load.
pub fn Haulage.add_floor(edit self, cell: Cell, tonnes: Tonnes) {
  claim @unloaded_tonnes + (@carts.size - old @carts.size) * tonnes_per_cart
    == old @unloaded_tonnes + tonnes

  @floor.push(cell)
  @review(cell)
  @unloaded_tonnes += tonnes
  if @unloaded_tonnes >= tonnes_per_cart {
    @unloaded_tonnes -= tonnes_per_cart
    @carts.push(Cart { at: places.center_of(cell), toward: cell })
  }
}

pub fn Haulage.step(edit self, seconds: F32) {
  // A new cut may be a short cut, and news of it spreads through the mine a little at a time.
  for _ in 0..min(review_count, @floor.size) {
    @reviewed = (@reviewed + 1) % @floor.size
    @review(@floor[@reviewed])
  }

  for edit cart in @carts { cart.roll(@distances, seconds) }
  shaft = @shaft
  @carts.retain(cart => cart.toward != shaft)
}

fn Haulage.review(edit self, cell: Cell) {
  @distances[cell] = min(@distances[cell], distance_by(@distances, cell, way_on(@distances, cell)))
}

fn way_on(distances: [F32], cell: Cell) -> Cell {
  grid.around(cell, 1).min_by(next => distance_by(distances, cell, next)) else cell
}

fn distance_by(distances: [F32], cell: Cell, next: Cell) -> F32 {
  if next == cell {
    unreachable
  } else {
    distances[next] + F32(grid.distance_squared(cell, next)).sqrt()
  }
}

fn Cart.roll(edit self, distances: [F32], seconds: F32) {
  if places.distance(@toward, @at) < 0.7 { @toward = way_on(distances, @toward) }
  heading = (places.center_of(@toward) - @at).normalize_or_zero()
  @at += heading * (cells_a_second * seconds)
  @forward = @forward.mix(heading, 0.25)
}
