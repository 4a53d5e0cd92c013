// All of the working faces. Each one chooses its cuts from the survey, and the mine decides which
// of them may be made.
import random { Rng }
import shading { Vec2 }
import ../places
import ../rules/grid { Cell }
import ../rules/survey { Survey, pure_salt }
import ./chamber { Chamber }
import ./gallery { Gallery }
import ./hall { Hall }
import ./lanes { Lanes }
import ./lantern { Lantern }
import ./road { Road }
import ./walls { is_diggable_at }

pub type Work = gallery(Gallery) | hall(Hall) | road(Road) | chamber(Chamber)

// `at` is where the face last cut, and its `lamp` follows. It cuts again each time that its
// `effort` reaches 1, and some gangs have more `vigor` than others.
pub data Face {
  work: Work,
  at: Vec2,
  lamp: Vec2,
  vigor: F32,
  effort: F32 = 0,
  is_done: Bool = false,
}

// `tunnel_cuts` are the latest cuts that may have broken through from one tunnel to another.
// `shut_out` are the chambers that have no gang, since pillars hide the rest of their rock.
pub type Crew {
  pub readonly faces: List<Face> = [],
  tunnel_cuts: List<Cell> = [],
  shut_out: List<Chamber> = [],
  lanes: Lanes,
  rng: Rng,
}
  claim every face in @faces { not face.is_done }

pub fn Crew.new(survey: Survey, shaft: Cell, take rng: Rng) -> Crew {
  var crew = Crew { lanes: Lanes(), rng }
  if survey.seen[shaft] is some(rock) {
    crew.begin_galleries(survey, gallery.crossroads(places.center_of(shaft), rock))
  }

  crew
}

// A stake carries on the road that ends beside it, if there is one, and otherwise begins a new
// road, unless it's on a floor or a pillar.
pub fn Crew.set_stake(edit self, survey: Survey, point: Vec2) {
  spec cell = places.cell_under(point)

  claim every room: Chamber { @has_chamber(room) == (old self).has_chamber(room) }

  // A stake on a floor or a pillar begins no road. With none under way, it changes nothing at all.
  claim if survey.is_floor_or_pillar(cell) { @faces.size == old @faces.size }
  claim if survey.is_floor_or_pillar(cell) and not (old self).has_road() {
    identical(self, old self)
  }

  stake = onto_bed(point)
  for edit face in @faces {
    if edit face.work is :road(way) and way.extend(stake) { return }
  }

  if not is_diggable_at(survey, point) { return }
  if Road.toward(survey, stake) is some(way) { @add_face(:road(way), way.tip) }
}

// A stake beyond the bed counts as set on the nearest cell.
fn onto_bed(point: Vec2) -> Vec2 { point.max(Vec2.zero() + 0.5).min(places.size - 0.5) }

// A chamber waits for the road to its stake. If none is on its way, it's begun at once.
pub fn Crew.plan_chamber(edit self, point: Vec2) {
  claim every other: Chamber {
    @has_chamber(other)
      == ((old self).has_chamber(other) or other.center == places.cell_under(point))
  }

  room = Chamber { center: places.cell_under(point) }
  for edit face in reverse @faces {
    if edit face.work is :road(way) and way.plan_chamber(onto_bed(point), room) { return }
  }

  @begin_chambers([room])
}

pub spec fn Crew.has_road(self) -> Bool { @faces.any(face => face.work is :road(_)) }

// Whether a chamber is being cleared, or is waiting for its road or for another wall.
pub spec fn Crew.has_chamber(self, room: Chamber) -> Bool {
  @faces.any(face => face.has_chamber(room)) or @shut_out.has(room)
}

spec fn Face.has_chamber(self, room: Chamber) -> Bool {
  match @work {
    :chamber(own) => own == room
    :road(way) => way.leads_to(room)
    else => false
  }
}

// Lets every face work for a moment, and returns the cells that they want to cut, all at once.
pub fn Crew.choose_cuts(edit self, survey: Survey, lantern: Lantern, seconds: F32) -> List<Cell> {
  // No face ever asks for a cut in rock that hasn't been seen.
  claim every cell in result { survey.is_workable(cell) }

  // The miners begin no chamber of their own, and leave none while it has a wall to try.
  claim every room: Chamber {
    if @has_chamber(room) { (old self).has_chamber(room) }
  }

  claim every room in @shut_out { room.is_done(survey) }

  // They forget none that has any rock left which may yet be cut, even if that's unseen.
  claim every room: Chamber {
    if (old self).has_chamber(room) { @has_chamber(room) or room.is_cleared(survey) }
  }

  var cuts = List<Cell>(), branches = List<Gallery>(), reached = List<Chamber>()

  // While there are few faces, the miners who are left over help in the halls.
  spare_hands = (200 / F32(@faces.size + 1)).clamp(1, 4)
  for at, edit face in @faces {
    invariant @faces.size == old @faces.size
    invariant every cell in cuts { survey.is_workable(cell) }
    invariant every k in at..@faces.size { identical(@faces[k], (old @faces)[k]) }
    invariant every room in reached { (old self).has_chamber(room) }
    invariant every room in @shut_out { (old self).has_chamber(room) }
    invariant every room in old @shut_out { @shut_out.has(room) }
    invariant every k in 0..at {
      every room: Chamber {
        if (old @faces)[k].has_chamber(room) {
          (@faces[k].has_chamber(room) and not @faces[k].is_done)
            or reached.has(room)
            or @shut_out.has(room)
            or room.is_cleared(survey)
        } else {
          not @faces[k].has_chamber(room)
        }
      }
    }

    if not face.toil(survey, lantern, spare_hands, seconds) { continue }
    choice = match edit face.work {
      :gallery(tunnel) => tunnel.next_cut(survey, lantern, edit @lanes, edit branches)
      :hall(room) => room.next_cut(survey, face.at)
      :road(way) => way.next_cut(survey, edit branches, edit reached)
      :chamber(room) => room.next_cut(survey)
    }

    if choice is some(cell) {
      cuts.push(cell)
      if face.work is :gallery(_) | :road(_) { @tunnel_cuts.push(cell) }
      face.at = places.center_of(cell)
    } else {
      face.is_done = true
      if face.work is :chamber(room) and room.has_rock(survey) { @shut_out.push(room) }
    }
  }

  @faces.retain(face => not face.is_done)
  @begin_galleries(survey, branches)
  @begin_chambers(reached)
  @resume_chambers(survey)
  cuts
}

// Call this once the cuts have been made. It sends a gang to each rich block that they've cut off.
pub fn Crew.begin_halls(edit self, survey: Survey) {
  claim every room: Chamber { @has_chamber(room) == (old self).has_chamber(room) }

  for cut in replace(edit @tunnel_cuts, []) {
    for room in hall.opened_by(survey, cut) {
      if not @faces.any(face => face.is_carving(room)) {
        @add_face(:hall(room), places.center_of(cut))
      }
    }
  }
}

fn Face.is_carving(self, room: Hall) -> Bool {
  @work is :hall(own) and (own.middle - room.middle).length() < 2
}

// Returns true when the face is ready for its next cut.
fn Face.toil(edit self, survey: Survey, lantern: Lantern, spare_hands: F32, seconds: F32) -> Bool {
  @lamp = @lamp.mix(@at, min(seconds * 3, 1))
  cuts_a_second = match @work {
    // Salt is softer than marl, so the mine races ahead along its richest seams.
    :gallery(_) => {
      richness = F32(walls.rock_at(survey, @at)?.salt else 0) / F32(pure_salt)
      @vigor * (0.95 + richness * richness * 1.4)
    }
    // A large block gets a large gang, so that it doesn't hold up the hall around it.
    :hall(room) => @vigor * spare_hands * max(0.6, F32(room.block.size) / 90)
    // These cut at every step, since the visitor is waiting for them.
    :road(_) | :chamber(_) => return true
  }

  eagerness = 1 + lantern.light(@at) * 3
  @effort += cuts_a_second * eagerness * seconds
  if @effort < 1 { return false }
  @effort = 0
  true
}

fn Crew.begin_galleries(edit self, survey: Survey, proposed: [Gallery]) {
  claim every room: Chamber { @has_chamber(room) == (old self).has_chamber(room) }

  for proposal in proposed {
    var tunnel = proposal
    if tunnel.begin(survey, edit @lanes, edit @rng) { @add_face(:gallery(tunnel), tunnel.tip) }
  }
}

fn Crew.begin_chambers(edit self, rooms: [Chamber]) {
  claim every room: Chamber {
    @has_chamber(room) == ((old self).has_chamber(room) or rooms.has(room))
  }

  claim @shut_out == old @shut_out

  for room in rooms { @add_face(:chamber(room), places.center_of(room.center)) }
}

// A road or a gallery may come round behind a chamber's pillars, and lay bare more of its circle.
fn Crew.resume_chambers(edit self, survey: Survey) {
  claim every room: Chamber { @has_chamber(room) == (old self).has_chamber(room) }
  claim every room in @shut_out { room.is_done(survey) }

  opened = @shut_out.filter(room => room.next_cut(survey) is not none)
  @shut_out.retain(room => not opened.has(room))
  @begin_chambers(opened)
}

fn Crew.add_face(edit self, take work: Work, at: Vec2) {
  @faces.push(Face { work, at, lamp: at, vigor: F32(0.75 + @rng.float() * 0.5) })
}
