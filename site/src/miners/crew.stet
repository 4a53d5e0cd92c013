// All of the working faces. Each one chooses its cuts from the survey, and the mine decides which
// of them may be made.
import random { Rng }
import shading { Vec2 }
import ../places
import ../rules/grid { Cell }
import ../rules/survey { Survey, pure_salt }
import ./gallery { Gallery }
import ./lanes { Lanes }
import ./walls

pub type Work = gallery(Gallery)

// `at` is where the face last cut. It cuts again each time that its `effort` reaches 1, and some
// gangs have more `vigor` than others.
pub data Face { work: Work, at: Vec2, vigor: F32, effort: F32 = 0, is_done: Bool = false }

pub type Crew { pub readonly faces: List<Face> = [], lanes: Lanes, rng: Rng }

pub fn Crew.new(survey: Survey, shaft: Cell, seed: u32) -> Crew {
  var crew = Crew { lanes: Lanes(), rng: random.new(seed) }
  if survey.seen[shaft] is some(rock) {
    crew.begin_galleries(survey, gallery.crossroads(places.center_of(shaft), rock))
  }

  crew
}

// Lets every face work for a moment, and returns the cells that they want to cut, all at once.
pub fn Crew.choose_cuts(edit self, survey: Survey, seconds: F32) -> List<Cell> {
  var cuts = List<Cell>(), branches = List<Gallery>()
  for edit face in @faces {
    face.effort += face.cuts_a_second(survey) * seconds
    if face.effort < 1 { continue }
    face.effort = 0
    choice = match edit face.work {
      :gallery(tunnel) => tunnel.next_cut(survey, edit @lanes, edit branches)
    }

    if choice is some(cell) {
      cuts.push(cell)
      face.at = places.center_of(cell)
    } else {
      face.is_done = true
    }
  }

  @faces.retain(face => not face.is_done)
  @begin_galleries(survey, branches)
  cuts
}

// Salt is softer than marl, so the mine races ahead along its richest seams.
fn Face.cuts_a_second(self, survey: Survey) -> F32 {
  richness = F32(walls.rock_at(survey, @at)?.salt else 0) / F32(pure_salt)
  match @work {
    :gallery(_) => @vigor * (1.6 + richness * richness * 3.4)
  }
}

fn Crew.begin_galleries(edit self, survey: Survey, proposed: [Gallery]) {
  for proposal in proposed {
    var tunnel = proposal
    if tunnel.begin(survey, edit @lanes, edit @rng) { @add_face(:gallery(tunnel), tunnel.tip) }
  }
}

fn Crew.add_face(edit self, take work: Work, at: Vec2) {
  @faces.push(Face { work, at, vigor: F32(0.75 + @rng.float() * 0.5) })
}
