// The life of a chamber, which the crew keeps in one of three places:
//
// 1. On a stake, from the visitor's click until the road gets there.
// 2. In a face, while its gang has a wall to try.
// 3. In `shut_out`, while pillars hide the rest of its rock. If other work lays that bare, it goes
//    back to a face.
//
// The crew forgets it when its gang leaves nothing but floor and pillars.
part of crew

pub spec fn Crew.has_chamber(self, chamber: Chamber) -> Bool {
  @faces.any(face => face.has_chamber(chamber)) or @shut_out.has(chamber)
}

// Call this for a click on diggable rock, once its stake has been set. If no road is on its way to
// that stake, the chamber gets its gang at once.
pub fn Crew.plan_chamber(edit self, point: Vec2) {
  claim every other: Chamber {
    @has_chamber(other)
      == ((old self).has_chamber(other) or other.center == places.cell_under(point))
  }

  chamber = Chamber { center: places.cell_under(point) }
  for edit face in reverse @faces {
    if edit face.work is :road(way) and way.plan_chamber(onto_bed(point), chamber) { return }
  }

  @begin_chambers([chamber])
}

// Call this after each round, with the chambers that roads have reached and that gangs have left.
fn Crew.tend_chambers(edit self, survey: Survey, reached: [Chamber], left: [Chamber]) {
  @begin_chambers(reached)
  @shut_out_chambers(survey, left)
  @resume_chambers(survey)
}

fn Crew.begin_chambers(edit self, chambers: [Chamber]) {
  claim every chamber: Chamber {
    @has_chamber(chamber) == ((old self).has_chamber(chamber) or chambers.has(chamber))
  }

  claim @shut_out == old @shut_out

  for chamber in chambers {
    @add_face(:chamber(chamber), places.center_of(chamber.center))
  }
}

// A gang leaves when it has no wall to try, but its pillars may have unseen rock behind them.
fn Crew.shut_out_chambers(edit self, survey: Survey, left: [Chamber]) {
  claim every chamber: Chamber {
    @has_chamber(chamber)
      == ((old self).has_chamber(chamber) or (left.has(chamber) and not chamber.is_cleared(survey)))
  }

  for chamber in left {
    if chamber.circle().any(cell => is_diggable(survey, cell)) { @shut_out.push(chamber) }
  }
}

// A road or a gallery may come round behind a chamber's pillars, and lay bare more of its circle.
fn Crew.resume_chambers(edit self, survey: Survey) {
  claim every chamber: Chamber { @has_chamber(chamber) == (old self).has_chamber(chamber) }
  claim every chamber in @shut_out { not chamber.has_wall(survey) }

  opened = @shut_out.filter(chamber => chamber.next_cut(survey) is not none)
  @shut_out.retain(chamber => not opened.has(chamber))
  @begin_chambers(opened)
}
