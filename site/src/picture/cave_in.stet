// A trial as the picture shows it: the outlines of the taken pillars, and the roof as it comes
// down.
import gpu
import graphics { Frame, RenderPass, Texture }
import shading {
  Quad, Rgb, Rgba, Vec2, direction, floor, mix, noise, random, rgb, rgba, saturate, sin, smoothstep,
  transparent, vec2,
}
import ../places
import ../rules/grid { Cell }
import ../trial { Trial }
import ./crystals
import ./scene { Scene, share_on_bed }

// Nothing else in any look is brown, or has this red, which is far from both rose and amber.
const rubble = rgb(0.2, 0.115, 0.08)
const crack = rgb(0.05, 0.006, 0.002)
const dust = rgb(0.75, 0.68, 0.6)
const danger = rgb(1, 0.04, 0.004)
const ink = rgb(0.005, 0.01, 0.04)
const chalk = rgb(0.9, 0.92, 1)
const slate = rgb(0.2, 0.2, 0.28)

// A fall spreads from its middle to its rim, and each part then takes a while to come down.
const spread_seconds: F32 = 0.2
const fall_seconds: F32 = 0.7

const slab_size = 1.9

// What's drawn in one cell. Its roof began to fall at the time `since`.
data Mark { at: Vec2, is_taken: Bool, is_falling: Bool, since: F32 }

// Falling cells that are joined. `since` is when the first of them began to fall.
data Heap { middle: Vec2, radius: F32, area: F32, since: F32 }

pub type CaveIn { marks: List<Mark> = [], heaps: List<Heap> = [], began: Map<Cell, F32> = Map() }

pub fn CaveIn.new() -> CaveIn { CaveIn {} }

// Call this when the trial has changed. Roof that has come down already stays down.
pub fn CaveIn.follow(edit self, trial: Trial, time: F32) {
  began = replace(edit @began, Map())
  (@marks, @heaps) = ([], [])
  for cells in heaps_of(trial.falling) {
    var heap = heap_over(cells, time)
    for cell in cells {
      at = places.center_of(cell)
      since =
        began.get(cell) else (time + (at - heap.middle).length() / heap.radius * spread_seconds)
      (@began[cell], heap.since) = (since, min(heap.since, since))
      @marks.push(Mark { at, is_taken: trial.taken.has(cell), is_falling: true, since })
    }

    @heaps.push(heap)
  }

  for cell in trial.taken.difference(trial.falling) {
    @marks.push(Mark { at: places.center_of(cell), is_taken: true, is_falling: false, since: time })
  }
}

fn heaps_of(falling: Set<Cell>) -> List<List<Cell>> {
  if falling.is_empty() { return [] }
  var heaps = List<List<Cell>>(), is_left = List.filled(grid.cell_count, false)
  for cell in falling { is_left[cell] = true }
  for start in falling {
    if not replace(edit is_left[start], false) { continue }
    var cells: List<Cell> = [start], done = 0
    while done < cells.size {
      for near in grid.around(cells[done], 1) {
        if replace(edit is_left[near], false) { cells.push(near) }
      }

      done += 1
    }

    heaps.push(cells)
  }

  heaps
}

fn heap_over(cells: [Cell], since: F32) -> Heap {
  var sum = Vec2.zero(), radius: F32 = 0
  for cell in cells { sum += places.center_of(cell) }
  middle = sum / F32(cells.size)
  for cell in cells { radius = max(radius, places.distance(cell, middle) + 0.5) }
  Heap { middle, radius, area: F32(cells.size), since }
}

// This has a pixel for each cell. Red is whether it's taken, green is whether its roof falls, and
// blue is how far it has got with that.
pub fn CaveIn.render(self, edit frame: Frame, time: F32) -> Texture {
  frame.render_to_texture(grid.width, grid.height, transparent, (edit pass) => {
    pass.draw_points(gpu.Buffer.of(@marks), :replace, mark => {
      (taken, falling) = (F32(Int(mark.is_taken)), F32(Int(mark.is_falling)))
      (mark.at, rgba(taken, falling, falling * saturate((time - mark.since) / fall_seconds), 1))
    })
  })
}

pub fn CaveIn.draw(self, edit pass: RenderPass, marks: Texture, scene: Scene) {
  if @marks.is_empty() { return }
  pass.fill_with_alpha(:premultiplied, pixel => color_at(pixel.position_2d(), marks, scene))

  // Rings are sized for the screen, so that they show at any scale. Many bold ones would hide the
  // mine, so the more heaps there are, the finer they're drawn.
  unit = scene.css_pixel * (4 / F32(@heaps.size + 1)).sqrt().clamp(0.25, 1)
  pass.draw_quads(
    gpu.Buffer.of(@heaps.filter(heap => heap.is_new(scene) or heap.is_tiny(scene))),
    :premultiplied,
    heap => Quad.square(heap.middle, heap.radius + unit * (wave_reach + 6)),
    (pixel, heap) => heap.rings_at(pixel.position_2d(), unit, scene),
  )
}

fn read(marks: Texture, at: Vec2) -> Rgba { marks.sample(at / places.size) * share_on_bed(at) }

// Lays a color over one that's premultiplied.
fn over(under: Rgba, color: Rgb, alpha: F32) -> Rgba { under.mix(color.opaque(), alpha) }

fn color_at(at: Vec2, marks: Texture, scene: Scene) -> Rgba {
  mark = read(marks, at)
  if mark.r + mark.g == 0 { return transparent }
  is_taken = covers(mark.r, scene)
  veiled = over(transparent, slate, is_taken * 0.5)

  // The rim is ragged, but never by enough to reach the middle of a cell.
  ragged = (noise(at * 1.7) - 0.5) * 0.3
  (is_falling, progress) = (covers(mark.g + ragged, scene), mark.b / max(mark.g, 0.002))
  roof = roof_at(at, progress, scene)
  heap = over(veiled, roof.rgb(), roof.a * is_falling)

  // A red line runs round it, from the first cracks on.
  (outer, inner) =
    (least_near(at, marks, scene, pixels: 2.4), least_near(at, marks, scene, pixels: 1.4))
  is_rim = is_falling * (1 - covers(outer.y + ragged, scene))
  fallen = over(heap, danger, is_rim * smoothstep(0, 0.3, progress))

  // The outline is just inside the pillar, with a dark edge so that it shows on a white floor. From
  // far off there's no room for that edge, so it's gray there instead.
  is_far = smoothstep(0.25, 0.4, scene.pixel)
  edged = over(fallen, ink, is_taken * (1 - covers(outer.x, scene)) * (1 - is_far))
  line = chalk.mix(slate, is_far * (1 - is_falling))
  over(edged, line, is_taken * (1 - covers(inner.x, scene)))
}

// How much of a pixel a shape covers, from the share of the cells about it that are in the shape.
fn covers(share: F32, scene: Scene) -> F32 {
  blur = min(scene.pixel * 0.7, 0.15)
  smoothstep(0.45 - blur, 0.45 + blur, share)
}

// The least shares of taken cells and of falling ones, this far from a point in any direction.
fn least_near(at: Vec2, marks: Texture, scene: Scene, pixels: F32) -> Vec2 {
  // However far off the view is, an outline leaves its pillar's heart showing.
  reach = min(pixels * scene.pixel, 0.8)
  var least = vec2(1, 1)
  for k in 0..8 {
    least = least.min(read(marks, at + direction(F32(k) * 0.785) * reach).rg())
  }

  least
}

// Cracks run through the roof and widen. Then each slab drops in its turn, and raises dust.
fn roof_at(at: Vec2, progress: F32, scene: Scene) -> Rgba {
  slab = slab_at(at)
  cracked = smoothstep(0, 0.3, progress - slab.turn * 0.1)
  drop = saturate((progress - 0.35 - slab.turn * 0.3) / 0.2)
  dust_left = smoothstep(0.7, 1, drop) * smoothstep(1, 0.7, progress)

  // From far off, the gaps only darken the heap.
  width = cracked * 0.1 + drop * 0.08
  gap = mix(scene.inside(slab.to_edge - width), 0.25, smoothstep(0.25, 0.7, scene.pixel))
  stone = (rubble * (0.6 + slab.turn * 0.7 + slab.light * 0.45)).mix(
    dust,
    dust_left * noise(at * 0.8) * 0.9,
  )
  stone.mix(crack, max(gap, 1 - drop))
    .with_alpha(max(gap * cracked + cracked * 0.15, smoothstep(0, 0.4, drop)))
}

// `turn` is from 0 to 1, and `light` is from about -1 to 1, as the point faces the top left.
data Slab { to_edge: F32, turn: F32, light: F32 }

// A point is in the slab whose middle is nearest, and each square of a lattice has one middle.
fn slab_at(at: Vec2) -> Slab {
  place = at / slab_size
  var nearest: F32 = 9, next: F32 = 9, turn: F32 = 0, light: F32 = 0
  for k in 0..9 {
    square = place.map(floor) + vec2(F32(k % 3), F32(k / 3)) - 1
    seed = crystals.seed_of(square)
    offset = square + vec2(random(seed), random(seed + 1)) - place
    distance = offset.length()
    next = min(next, max(nearest, distance))
    if distance < nearest {
      (nearest, turn, light) = (distance, random(seed + 2), offset.x + offset.y)
    }
  }

  Slab { to_edge: (next - nearest) / 2 * slab_size, turn, light }
}

// How far a ring spreads beyond its heap, in its own units.
const wave_reach: F32 = 34

fn Heap.is_new(self, scene: Scene) -> Bool { scene.time - @since < spread_seconds + fall_seconds }

fn Heap.is_tiny(self, scene: Scene) -> Bool { @area < scene.css_pixel.powi(2) * 80 }

// A new heap sends out a ring. One that's too small to notice keeps another, which pulses.
fn Heap.rings_at(self, at: Vec2, unit: F32, scene: Scene) -> Rgba {
  outside = (at - @middle).length() - @radius
  age = saturate((scene.time - @since) / (spread_seconds + fall_seconds))
  wave = ring(outside - unit * wave_reach * (1 - (1 - age).powi(2)), unit, scene)
  halo = ring(outside - unit * (10 + sin(scene.time * 4) * 2), unit, scene)
  wave * smoothstep(1, 0.5, age) + halo * (if @is_tiny(scene) { age.powi(2) } else { 0 })
}

fn ring(distance: F32, unit: F32, scene: Scene) -> Rgba {
  edge = over(transparent, ink, scene.line(distance, 5 * unit / scene.pixel))
  over(edge, danger, scene.line(distance, 3 * unit / scene.pixel))
}
