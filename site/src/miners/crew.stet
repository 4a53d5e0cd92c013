// All of the working faces. Each one chooses its cuts from the survey, and the mine decides which
// of them may be made.
import random { Rng }
import shading { Vec2 }
import ../inspection { is_diggable }
import ../places
import ../rules/grid { Cell }
import ../rules/survey { Survey }
import ./chamber { Chamber }
import ./face { Face, Work, work_round }
import ./gallery { Gallery }
import ./hall { halls_opened_by }
import ./lanes { Lanes }
import ./lantern { Lantern }
import ./road { Road }
import ./walls { is_diggable_at }

part chamber_life

// `tunnel_cuts` are the latest cuts that may have broken through from one tunnel to another.
// `shut_out` are the chambers that have no gang, since pillars hide the rest of their rock.
pub type Crew {
  pub readonly faces: List<Face> = [],
  tunnel_cuts: List<Cell> = [],
  shut_out: List<Chamber> = [],
  lanes: Lanes,
  rng: Rng,
}
  claim every face in @faces { not face.is_done }

pub fn Crew.new(survey: Survey, shaft: Cell, take rng: Rng) -> Crew {
  var crew = Crew { lanes: Lanes(), rng }
  if survey.seen[shaft] is some(rock) {
    crew.begin_galleries(survey, gallery.crossroads(places.center_of(shaft), rock))
  }

  crew
}

// A stake carries on the road that ends beside it, if there is one, and otherwise begins a new
// road, unless it's on a floor or a pillar.
pub fn Crew.set_stake(edit self, survey: Survey, point: Vec2) {
  spec cell = places.cell_under(point)

  claim every chamber: Chamber { @has_chamber(chamber) == (old self).has_chamber(chamber) }

  // A stake on a floor or a pillar begins no road. With none under way, it changes nothing at all.
  claim if survey.is_floor_or_pillar(cell) { @faces.size == old @faces.size }
  claim if survey.is_floor_or_pillar(cell) and not (old self).has_road() {
    identical(self, old self)
  }

  stake = onto_bed(point)
  for edit face in @faces {
    if edit face.work is :road(way) and way.extend(stake) { return }
  }

  if not is_diggable_at(survey, point) { return }
  if Road.toward(survey, stake) is some(way) { @add_face(:road(way), way.tip) }
}

// A stake beyond the bed counts as set on the nearest cell.
fn onto_bed(point: Vec2) -> Vec2 { point.max(Vec2.zero() + 0.5).min(places.size - 0.5) }

pub spec fn Crew.has_road(self) -> Bool { @faces.any(face => face.work is :road(_)) }

// Lets every face work for a moment, and returns the cells that they want to cut, all at once.
pub fn Crew.choose_cuts(edit self, survey: Survey, lantern: Lantern, seconds: F32) -> List<Cell> {
  // No face ever asks for a cut in rock that hasn't been seen.
  claim every cell in result { survey.is_workable(cell) }

  // The miners begin no chamber of their own, and keep each one until it's cleared.
  claim every chamber: Chamber {
    if @has_chamber(chamber) { (old self).has_chamber(chamber) }
  }

  claim every chamber: Chamber {
    if (old self).has_chamber(chamber) { @has_chamber(chamber) or chamber.is_cleared(survey) }
  }

  claim every chamber in @shut_out { not chamber.has_wall(survey) }

  round = work_round(edit @faces, survey, lantern, edit @lanes, seconds)
  @tunnel_cuts.extend(round.tunnel_cuts)
  @begin_galleries(survey, round.branches)
  @tend_chambers(survey, round.reached, round.left)
  round.cuts
}

// Call this once the cuts have been made. It sends a gang to each rich block that they've cut off.
pub fn Crew.begin_halls(edit self, survey: Survey) {
  claim every chamber: Chamber { @has_chamber(chamber) == (old self).has_chamber(chamber) }

  for cut in replace(edit @tunnel_cuts, []) {
    for hall in halls_opened_by(survey, cut) {
      if not @faces.any(face => face.is_carving(hall)) {
        @add_face(:hall(hall), places.center_of(cut))
      }
    }
  }
}

fn Crew.begin_galleries(edit self, survey: Survey, proposed: [Gallery]) {
  claim every chamber: Chamber { @has_chamber(chamber) == (old self).has_chamber(chamber) }

  for proposal in proposed {
    var tunnel = proposal
    if tunnel.begin(survey, edit @lanes, edit @rng) { @add_face(:gallery(tunnel), tunnel.tip) }
  }
}

fn Crew.add_face(edit self, take work: Work, at: Vec2) {
  @faces.push(Face { work, at, lamp: at, vigor: F32(0.75 + @rng.float() * 0.5) })
}
