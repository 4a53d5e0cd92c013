// A wide road, driven from stake to stake through whatever rock is in the way. The visitor sets the
// stakes, and the miners only learn what's there by cutting it.
import shading { Vec2 }
import ../places
import ../rules/grid { Cell }
import ../rules/survey { Survey, is_enclosed, is_part_of_pillar, is_walled_in }
import ./chamber { Chamber }
import ./gallery { Gallery }
import ./walls { is_diggable_at }

pub const stake_spacing: F32 = 3

const half_width: F32 = 1.7
const stride: F32 = 0.5

// A click's stake has a chamber, which is begun when the road arrives.
pub data Stake { at: Vec2, chamber: Chamber? = none }

// `stakes` are those that it has yet to reach.
pub data Road { tip: Vec2, stakes: List<Stake>, to_junction: F32 = 0 }

pub spec fn Road.leads_to(self, chamber: Chamber) -> Bool {
  @stakes.any(stake => stake.chamber == chamber)
}

// Whether it has just the last of these stakes left, and the others are on floors or pillars.
spec fn Road.has_passed_no_rock(self, stakes: [Stake], survey: Survey) -> Bool {
  passed = stakes.size - @stakes.size
  passed >= 0 and every k in 0..stakes.size {
    if k < passed {
      survey.is_floor_or_pillar(places.cell_under(stakes[k].at))
    } else {
      identical(@stakes[k - passed], stakes[k])
    }
  }
}

// A road sets out from the nearest wall. It's none if there's no wall that may be cut.
pub fn Road.toward(survey: Survey, stake: Vec2) -> Road? {
  Road { tip: try nearest_wall(survey, stake), stakes: [Stake { at: stake }] }
}

fn nearest_wall(survey: Survey, point: Vec2) -> Vec2? {
  claim if result is none {
    every cell: Cell { not survey.is_workable(cell) }
  }

  var nearest: Vec2? = none, least: F32 = 0
  for cell in 0..grid.cell_count {
    if survey.is_workable(cell) and (nearest is none or places.distance(cell, point) < least) {
      (nearest, least) = (places.center_of(cell), places.distance(cell, point))
    }
  }

  nearest
}

// Adds a stake to the end of the road, or returns false if it's too far from there to belong.
pub fn Road.extend(edit self, stake: Vec2) -> Bool {
  last = @stakes.last() else return false
  if (stake - last.at).length() > stake_spacing * 2 { return false }
  @stakes.push(Stake { at: stake })
  true
}

// Gives a chamber to the latest stake at this very point that has none. Returns false if there's
// no such stake ahead.
pub fn Road.plan_chamber(edit self, stake: Vec2, chamber: Chamber) -> Bool {
  claim every other: Chamber {
    @leads_to(other) == ((old self).leads_to(other) or (result and other == chamber))
  }

  position =
    @stakes.find_last_where(own => own.at == stake and own.chamber is none) else return false
  @stakes[position].chamber = chamber
  true
}

// Chooses the next cell to cut, or none once the last stake has been reached. The chambers that it
// arrives at on the way are added to `reached`.
pub fn Road.next_cut(
  edit self,
  survey: Survey,
  edit branches: List<Gallery>,
  edit reached: List<Chamber>,
) -> Cell? {
  claim every chamber: Chamber {
    (@leads_to(chamber) or reached.has(chamber))
      == ((old self).leads_to(chamber) or (old reached).has(chamber))
  }

  claim every chamber: Chamber {
    if @leads_to(chamber) { (old self).leads_to(chamber) }
  }

  // It gives up no stake while that's on a wall, or on unseen rock that can still be reached.
  claim @has_passed_no_rock(old @stakes, survey)
  claim if result is none { @stakes.is_empty() }

  loop {
    if walls.nearest_workable(survey, @tip, half_width) is some(cell) { return cell }
    stake = try @stakes.first()?.at
    has_arrived = (stake - @tip).length() < 1
    if not has_arrived and survey.is_open(places.cell_under(@tip)) {
      @propose_branches(survey, edit branches)
      @tip += (stake - @tip).normalize_or_zero() * stride
    } else if has_arrived and not is_diggable_at(survey, stake) and @goes_on_into_rock(survey) {
      @pass_stake(edit reached)
    } else {
      @tip = places.center_of(try @walk_to_rock(survey, edit reached))
    }
  }
}

fn Road.goes_on_into_rock(self, survey: Survey) -> Bool {
  @stakes.get(1) is some(next) and is_diggable_at(survey, next.at)
}

// Past a pillar or over a floor, the gang walks from stake to stake until it finds the wall where
// the road takes up again. It neither cuts nor branches on the way.
fn Road.walk_to_rock(edit self, survey: Survey, edit reached: List<Chamber>) -> Cell? {
  loop {
    stake = try @stakes.first()?.at
    if next_on_the_way(survey, @tip, stake) is some(wall) { return wall }
    @pass_stake(edit reached)
    @tip = stake
  }
}

// The first wall on a straight line. If there's none, but the line ends in unseen rock behind a
// pillar, it's the wall that leads round to that rock.
fn next_on_the_way(survey: Survey, from: Vec2, to: Vec2) -> Cell? {
  spec ends_on_rock = not survey.is_floor_or_pillar(places.cell_under(to))

  claim if ends_on_rock { result is not none }

  // Only rock can draw the miners off the line.
  claim if not ends_on_rock and result is some(wall) { places.cells_along(from, to).has(wall) }

  line = places.cells_along(from, to)
  if line.first_where(cell => survey.is_workable(cell)) is some(wall) { return wall }
  if not is_diggable_at(survey, to) { return none }
  last_seen = line.find_last_where(cell => survey.seen[cell] is not none) else -1
  way_into(survey, line[last_seen + 1..])
}

// The wall that's nearest to some unseen cells, going only through unseen rock. A nearer one across
// a floor or a pillar would lead somewhere else.
//
// inside_of_pillar in inspection.stet searches the same rock, but any wall answers its question, so
// it heads straight for the mine. This has to spread evenly, to find the nearest.
fn way_into(survey: Survey, unseen: [Cell]) -> Cell? {
  proved require every cell in unseen { survey.seen[cell] is none }

  claim if result is none {
    every cell in unseen { survey.is_floor_or_pillar(cell) }
  }

  var found = Set.of(unseen), queue: List<Cell> = unseen, next = 0
  while queue.get(next) is some(cell) {
    invariant 0 <= next <= queue.size and every start in unseen { found.has(start) }
    invariant every other: Cell { found.has(other) == queue.has(other) }
    invariant every other in found { survey.seen[other] is none }
    invariant every k in 0..next { is_enclosed(survey, found, queue[k]) }

    neighbors = grid.around(cell, 1)
    for at, near in neighbors {
      invariant next < queue.size and queue[next] == cell
      invariant every start in unseen { found.has(start) }
      invariant every other: Cell { found.has(other) == queue.has(other) }
      invariant every other in found { survey.seen[other] is none }
      invariant every k in 0..next { is_enclosed(survey, found, queue[k]) }
      invariant every tried in neighbors[..at] { is_part_of_pillar(survey, found, tried) }

      if survey.seen[near] is none {
        if found.add(near) { queue.push(near) }
      } else if not survey.required[near] {
        // No floor touches unseen rock, so this is a wall.
        return near
      }
    }

    next += 1
  }

  prove is_walled_in(survey, found)
  none
}

fn Road.pass_stake(edit self, edit reached: List<Chamber>) {
  if @stakes.remove(0).chamber is some(chamber) { reached.push(chamber) }
}

fn Road.propose_branches(edit self, survey: Survey, edit branches: List<Gallery>) {
  @to_junction -= stride
  if @to_junction <= 0
      and walls.rock_at(survey, @tip) is some(rock)
      and rock.salt >= walls.paying_salt {
    @to_junction = walls.spacing_under(rock)
    branches.extend(gallery.crossroads(@tip, rock))
  }
}
