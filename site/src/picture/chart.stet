// The survey as the GPU needs it: one word for each cell, which shaders soften into textures.
import gpu
import graphics { Frame, Texture }
import shading { Rgba, Vec2, exp, floor, rgba, smoothstep, transparent, vec2 }
import ../inspection { inside_of_pillar }
import ../places
import ../rules/grid { Cell }
import ../rules/roof { Bay, is_in_reach, longest_span }
import ../rules/survey { Rock, Survey, is_walled_in, pure_salt }
import ./scene { share_on_bed }

// `insides` are the unseen cells that are walled in by required ones, and glow with them.
pub type Chart { words: List<u32>, pub readonly insides: Set<Cell> = Set() }
  where words.size == grid.cell_count

// Whether the chart is up to date in one cell.
pub spec fn Chart.shows(self, survey: Survey, cell: Cell) -> Bool {
  is_pillar = survey.required[cell] or (survey.seen[cell] is none and @insides.has(cell))
  @words[cell] == word(cell, survey.roof.bays[cell], survey.seen[cell], is_pillar)
}

pub fn Chart.new() -> Chart { Chart { words: List.filled(grid.cell_count, 0) } }

// Call this for each cell that a face has tried to cut. A cut can move the support of any roof that
// was in reach of it.
pub fn Chart.update_around(edit self, survey: Survey, tried: Cell) {
  claim every cell: Cell {
    if is_in_reach(tried, cell) or (old self).shows(survey, cell) { @shows(survey, cell) }
  }

  nearby = grid.around(tried, longest_span + 1)
  for at, cell in nearby {
    invariant every done: Cell {
      if nearby[..at].has(done) or (old self).shows(survey, done) { @shows(survey, done) }
    }

    @update(survey, cell)
  }
}

// Call this for each cell that's been refused, which may be the last wall of a pillar.
pub fn Chart.fill_pillars_behind(edit self, survey: Survey, wall: Cell) {
  claim every cell: Cell {
    if (old self).shows(survey, cell) { @shows(survey, cell) }
  }

  claim if is_walled_in(survey, old @insides) { is_walled_in(survey, @insides) }

  for start in grid.around(wall, 1) {
    if not @insides.has(start) and inside_of_pillar(survey, start) is some(inside) {
      @fill(survey, inside)
    }
  }
}

fn Chart.fill(edit self, survey: Survey, inside: Set<Cell>) {
  claim every cell: Cell {
    @insides.has(cell) == ((old @insides).has(cell) or inside.has(cell))
  }

  claim every cell: Cell {
    if (old self).shows(survey, cell) { @shows(survey, cell) }
  }

  for cell in inside {
    _ = @insides.add(cell)
    @update(survey, cell)
  }
}

fn Chart.update(edit self, survey: Survey, cell: Cell) {
  is_pillar = survey.required[cell] or (survey.seen[cell] is none and @insides.has(cell))
  @words[cell] = word(cell, survey.roof.bays[cell], survey.seen[cell], is_pillar)
}

// Its bytes are the channels of a Reading, in order.
fn word(cell: Cell, roof: Bay?, seen: Rock?, is_pillar: Bool) -> u32 {
  if roof is some(bay) and seen is some(rock) {
    strain = F32(grid.distance_squared(cell, bay.support)).sqrt() / F32(bay.span)
    return rgba(1, 0, F32(rock.salt) / F32(pure_salt), strain).to_bytes()
  }

  if is_pillar { rgba(0, 1, 0, 0).to_bytes() } else { 0 }
}

// The shares of the cells about a point that are `open` and `in_pillar`, and the mean richness and
// strain of the open ones. A strain of 1 is a roof that's as far from support as it may be.
pub data Reading { open: F32, in_pillar: F32, richness: F32, strain: F32 }

pub fn read(texture: Texture, at: Vec2) -> Reading {
  mean = texture.sample(at / places.size)
  weight = max(mean.r, 0.002)
  on_bed = share_on_bed(at)
  Reading {
    open: mean.r * on_bed,
    in_pillar: mean.g * on_bed,
    richness: mean.b / weight,
    strain: mean.a / weight,
  }
}

// Close to a wall, this is about how many cells into the rock a point is. It's negative in the
// open.
pub fn Reading.depth_in_rock(self) -> F32 { (0.56 - @open) * 2 }

// How surely the rock here is a required pillar, from 0 to 1. Only some of its walls may have been
// tried and marked so far, so it doesn't take much.
pub fn Reading.pillar(self) -> F32 { smoothstep(0.12, 0.5, @in_pillar / max(1 - @open, 0.05)) }

// A taken pillar's floor is as plain as can be: of lean salt, and at half of its limit.
const imagined_floor = rgba(1, 0, 0.48, 0.5)

// `near` is blurred just enough to round off the cells' corners, and `wide` over a whole hall.
pub data Textures { near: Texture, wide: Texture }

// `marks` is red where a trial has taken a cell, which is then drawn as floor.
pub fn Chart.render(self, edit frame: Frame, marks: Texture, seconds: F32) -> Textures {
  // Each cell fades to its new state, so that walls melt back and don't jump.
  (words, fade) = (gpu.Buffer.of(@words), 1 - exp(seconds * -7))
  cells = frame.render_to_persistent_texture(0, grid.width, grid.height, (edit pass, before) => {
    pass.fill_with_alpha(:replace, pixel => {
      (x, y) = (pixel.column(), pixel.row())
      real = Rgba.from_bytes(words.items()[y * grid.width + x])
      before.load(x, y).mix(real.mix(imagined_floor, marks.load(x, y).r), fade)
    })
  })

  rounded = blurred(edit frame, cells, grid.width * 2, grid.height * 2, reach: 1, spacing: 0.75)
  Textures {
    near: with_slivers(edit frame, rounded, cells),
    wide: blurred(edit frame, rounded, grid.width, grid.height, reach: 3, spacing: 1.7),
  }
}

// Blurring wears a sliver of rock away, so this puts back the middle of any that's a pillar.
fn with_slivers(edit frame: Frame, rounded: Texture, cells: Texture) -> Texture {
  frame.render_to_texture(rounded.width, rounded.height, transparent, (edit pass) => {
    pass.fill_with_alpha(:replace, pixel => {
      mean = rounded.sample(pixel.uv)
      pillar = smoothstep(0.3, 0.55, cells.sample(pixel.uv).g) * 0.85
      solid = if pillar > 0 { pillar * thinness(rounded, pixel.uv * places.size) } else { 0 }
      open = mean * min((1 - solid) / max(mean.r, 0.002), 1)
      Rgba { ..open, g: max(mean.g, solid) }
    })
  })
}

// This is 0 if the cell under a point touches one that's deep in rock, and 1 if it's in a sliver.
fn thinness(rounded: Texture, at: Vec2) -> F32 {
  var least_open: F32 = 1
  for k in 0..9 {
    center = at.map(floor) + vec2(F32(k % 3), F32(k / 3)) - 0.5
    least_open = min(least_open, rounded.sample(center / places.size).r)
  }

  smoothstep(0.06, 0.12, least_open)
}

// Averages a square of samples that are `spacing` cells apart, and go `reach` steps each way.
fn blurred(
  edit frame: Frame,
  source: Texture,
  width: graphics.Extent,
  height: graphics.Extent,
  reach: i8,
  spacing: F32,
) -> Texture {
  frame.render_to_texture(width, height, transparent, (edit pass) => {
    pass.fill_with_alpha(:replace, pixel => {
      var sum = transparent, weights: F32 = 0
      for y in -reach..=reach {
        for x in -reach..=reach {
          steps = vec2(F32(x), F32(y))
          weight = exp(steps.length_squared() / (F32(reach) * -1.6))
          sum += source.sample(pixel.uv + steps * spacing / places.size) * weight
          weights += weight
        }
      }

      sum / weights
    })
  })
}
