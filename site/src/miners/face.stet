// A face is a place where one gang of miners is cutting.
import shading { Vec2 }
import ../places
import ../rules/grid { Cell }
import ../rules/survey { Survey, pure_salt }
import ./chamber { Chamber }
import ./gallery { Gallery }
import ./hall { Hall }
import ./lanes { Lanes }
import ./lantern { Lantern }
import ./road { Road }
import ./walls

pub type Work = gallery(Gallery) | hall(Hall) | road(Road) | chamber(Chamber)

// `at` is where the face last cut, and its `lamp` follows. It cuts again each time that its
// `effort` reaches 1, and some gangs have more `vigor` than others.
pub data Face {
  work: Work,
  at: Vec2,
  lamp: Vec2,
  vigor: F32,
  effort: F32 = 0,
  is_done: Bool = false,
}

pub spec fn Face.has_chamber(self, chamber: Chamber) -> Bool {
  match @work {
    :chamber(own) => own == chamber
    :road(way) => way.leads_to(chamber)
    else => false
  }
}

pub fn Face.is_carving(self, hall: Hall) -> Bool {
  @work is :hall(own) and (own.middle - hall.middle).length() < 2
}

// What comes of a moment's work. `cuts` are all the cells that the faces ask for, of which
// `tunnel_cuts` are those of galleries and roads. `branches` are the galleries that they propose.
// Roads have `reached` some chambers, and gangs have `left` others.
pub data Round {
  cuts: List<Cell> = [],
  tunnel_cuts: List<Cell> = [],
  branches: List<Gallery> = [],
  reached: List<Chamber> = [],
  left: List<Chamber> = [],
}

spec fn Round.has_chamber(self, chamber: Chamber) -> Bool {
  @reached.has(chamber) or @left.has(chamber)
}

// Lets every face work for a moment, and removes those that are done.
pub fn work_round(
  edit faces: List<Face>,
  survey: Survey,
  lantern: Lantern,
  edit lanes: Lanes,
  seconds: F32,
) -> Round {
  require every face in faces { not face.is_done }

  claim every cell in result.cuts { survey.is_workable(cell) }
  claim every face in faces { not face.is_done }

  // Each chamber stays with its face or is handed back, and there's no new one.
  claim every chamber: Chamber {
    (faces.any(face => face.has_chamber(chamber)) or result.has_chamber(chamber))
      == (old faces).any(face => face.has_chamber(chamber))
  }

  // While there are few faces, the miners who are left over help in the halls.
  spare_hands = (200 / F32(faces.size + 1)).clamp(1, 4)
  var round = Round {}
  for at, edit face in faces {
    invariant faces.size == old faces.size
    invariant every cell in round.cuts { survey.is_workable(cell) }
    invariant every k in at..faces.size { identical(faces[k], (old faces)[k]) }
    invariant every chamber: Chamber {
      if round.has_chamber(chamber) { (old faces).any(before => before.has_chamber(chamber)) }
    }

    invariant every k in 0..at {
      every chamber: Chamber {
        if (old faces)[k].has_chamber(chamber) {
          (faces[k].has_chamber(chamber) and not faces[k].is_done) or round.has_chamber(chamber)
        } else {
          not faces[k].has_chamber(chamber)
        }
      }
    }

    if face.toil(survey, lantern, spare_hands, seconds) {
      face.choose_cut(survey, lantern, edit lanes, edit round)
    }
  }

  faces.retain(face => not face.is_done)
  round
}

// Returns true when the face is ready for its next cut.
fn Face.toil(edit self, survey: Survey, lantern: Lantern, spare_hands: F32, seconds: F32) -> Bool {
  @lamp = @lamp.mix(@at, min(seconds * 3, 1))
  cuts_a_second = match @work {
    // Salt is softer than marl, so the mine races ahead along its richest seams.
    :gallery(_) => {
      richness = F32(walls.rock_at(survey, @at)?.salt else 0) / F32(pure_salt)
      @vigor * (0.95 + richness * richness * 1.4)
    }
    // A large block gets a large gang, so that it doesn't hold up the hall around it.
    :hall(hall) => @vigor * spare_hands * max(0.6, F32(hall.block.size) / 90)
    // These cut at every step, since the visitor is waiting for them.
    :road(_) | :chamber(_) => return true
  }

  eagerness = 1 + lantern.light(@at) * 3
  @effort += cuts_a_second * eagerness * seconds
  if @effort < 1 { return false }
  @effort = 0
  true
}

// Adds the face's next cut to the round. If it has none, it's done.
fn Face.choose_cut(
  edit self,
  survey: Survey,
  lantern: Lantern,
  edit lanes: Lanes,
  edit round: Round,
) {
  choice = match edit @work {
    :gallery(tunnel) => tunnel.next_cut(survey, lantern, edit lanes, edit round.branches)
    :hall(hall) => hall.next_cut(survey, @at)
    :road(way) => way.next_cut(survey, edit round.branches, edit round.reached)
    :chamber(chamber) => chamber.next_cut(survey)
  }

  if choice is some(cell) {
    round.cuts.push(cell)
    if @work is :gallery(_) | :road(_) { round.tunnel_cuts.push(cell) }
    @at = places.center_of(cell)
  } else {
    @is_done = true
    if @work is :chamber(chamber) { round.left.push(chamber) }
  }
}
