// A trial's own code, with no page. The page's tests of trials are in visits/.
import random
import ./geology { Geology }
import ./helpers/cells { at }
import ./helpers/worlds { worked_for, worked_out }
import ./inspection { inspect }
import ./rules/mine { Mine }
import ./rules/roof_check { is_held }
import ./rules/survey { Rock }

fn figures(trial: Trial) -> (Int, Int, Int) {
  (trial.handles.size, trial.tonnes, trial.falling.size * 4)
}

fn Trial.clicked(self, survey: Survey, x: Int, y: Int) -> Trial {
  @after(survey, :toggle(at(x, y)))
}

test "the trials of bed 12 have the figures that the museum worked out" {
  set_time_limit(5m)
  survey = worked_out(12).mine.survey
  tall = Trial().clicked(survey, 240, 137)
  expect figures(tall) == (1, 300, 224) and tall.falling.has(at(238, 137))
  expect not tall.falling.has(at(236, 137)) and not tall.falling.has(at(243, 137))
  expect tall.clicked(survey, 239, 135) == Trial()

  // Two pillars lose more roof together than apart.
  small = Trial().clicked(survey, 232, 137)
  both = small.clicked(survey, 240, 137)
  expect figures(small) == (1, 200, 148) and not small.falling.has(at(236, 137))
  expect figures(both) == (2, 500, 448) and both.falling.has(at(236, 137))

  expect Trial().clicked(survey, 240, 130) == Trial()
  expect Trial().clicked(survey, 240, 131).taken == tall.taken
  expect Trial().clicked(survey, 236, 137).taken == small.taken

  lone = Trial().clicked(survey, 410, 128)
  expect figures(lone) == (1, 13, 8) and lone.falling.keys() == [at(408, 132), at(409, 132)]

  all = tall.after(survey, :take_all)
  expect figures(all) == (347, 68_481, 64_856) and all.after(survey, :put_back) == Trial()
  expect figures(all.clicked(survey, 240, 137)) == (346, 68_181, 64_412)
}

test "a pillar's unseen middle gives the same trial, whatever rock is there" {
  set_time_limit(5m)
  (real, middle) = (worked_out(12), at(259, 28))
  var bed = Geology(12).bed()
  expect (bed[middle].salt, bed[middle].span) == (22, 6) and real.mine.survey.seen[middle] is none
  trial = Trial().clicked(real.mine.survey, 259, 28)
  expect figures(trial) == (1, 173, 52) and trial.falling.has(middle)
  expect is_held(middle, 6, near => real.mine.survey.is_open(near) or trial.taken.has(near))

  // This digs the same floor in the other bed, and then tries the same walls.
  bed[middle] = each(Rock { salt: 0, span: 4 }, Rock { salt: 25, span: 10 })
  var other = Mine(bed, real.mine.shaft), pending: List<Cell> = [real.mine.shaft]
  while pending.pop() is some(cell) {
    if real.mine.survey.is_open(cell) and other.advance([cell]) is [:cut(_)] {
      pending.extend(grid.around(cell, 1))
    }
  }

  _ = other.advance(required_cells(real.mine.survey))
  expect Trial().clicked(other.survey, 259, 28) == trial
}

test "two taken cells that grow into one pillar are counted as one, and put back as one" {
  set_time_limit(5m)
  var world = worked_for(12, 60)
  early = Trial().clicked(world.mine.survey, 255, 124).clicked(world.mine.survey, 257, 124)
  expect early.handles.size == 2 and early.tonnes == 44
  world.run(600)
  expect figures(early.caught_up(world.mine.survey)) == (1, 258, 236)
  expect early.clicked(world.mine.survey, 257, 124) == Trial()
}

test "a click chooses from the pillars that there were when it went down" {
  set_time_limit(5m)
  (early, late) = (worked_for(12, 60).mine.survey, worked_out(12).mine.survey)
  floor = grid.around(at(240, 150), 40).first_where(
    cell => early.is_open(cell) and aim(early, cell) is none and aim(late, cell) is not none
  ) else panic("no pillar comes beside a floor")
  var press = Press()
  expect press.follow(early, :press(places.center_of(floor))) is none
  expect press.follow(late, :click) is none

  // The key and the buttons leave alone a press that's still being held.
  expect press.follow(early, :press(places.center_of(at(240, 137)))) is none
  expect press.follow(early, :put_back) == Wish.put_back
  expect press.follow(late, :click) == Wish.toggle(at(240, 137))
  expect press.follow(late, :click) is none
}

// A slow model. It numbers the pillars afresh each time, and checks every roof of the mine.
fn numbered_pillars(survey: Survey) -> Map<Cell, Cell> {
  var numbers = Map<Cell, Cell>(), has_changed = true
  for cell in 0..cell_count {
    if survey.required[cell] {
      for near in grid.around(cell, 3) {
        if not numbers.has(near) and inspect(survey, near) == :pillar { numbers[near] = near }
      }
    }
  }

  while replace(edit has_changed, false) {
    for cell in numbers.keys() {
      least = grid.around(cell, 1).filter_map(near => numbers.get(near)).min() else cell
      if least < numbers[cell] { (numbers[cell], has_changed) = (least, true) }
    }
  }

  numbers
}

test "through a visitor's clicks in a mine at work, the trial is as a slow model says" {
  set_time_limit(5m)
  bed = each(u32(7), u32(630))
  var world = worked_for(bed, 50), rng = random.new(bed), trial = Trial(), taken = Set<Cell>()
  for round in 0..10 {
    survey = world.mine.survey
    numbers = numbered_pillars(survey)
    var chosen = Set.of(taken.map(cell => numbers[cell]))
    if round == 3 {
      (trial, chosen) = (trial.after(survey, :take_all), Set.of(numbers.values()))
    } else if round % 2 == 0 {
      for _ in 0..6 {
        cell = numbers.key_at(rng.below(numbers.size))
        trial = trial.after(survey, :toggle(cell))
        if not chosen.swap_remove(numbers[cell]) { chosen.add(numbers[cell]) }
      }
    } else {
      trial = trial.caught_up(survey)
    }

    taken = Set.of(numbers.keys().filter(cell => chosen.has(numbers[cell])))
    expect trial.taken == taken and trial.handles.size == chosen.size
    expect trial.tonnes == taken.keys().filter_map(cell => survey.seen[cell]?.salt).sum()
    for cell in 0..cell_count {
      has_roof = survey.is_open(cell) or taken.has(cell)
      span = survey.seen[cell]?.span else 4
      expect trial.falling.has(cell)
        == (has_roof and not is_held(cell, span, near => survey.is_open(near) or taken.has(near)))
    }

    world.run(3)
  }
}

test "a trial is put into words" {
  expect Trial().words() == "What if a pillar were taken away? Click one to find out."
  expect Trial { handles: [7], tonnes: 13, falling: Set.of([1, 2]) }.words()
    == "Without 1 pillar, you'd win at least 13 t of salt, and 8 m² of roof would fall."
  many = List.filled_by(1_200, cell => Cell(cell))
  expect Trial { handles: many, tonnes: 68_481, falling: Set.of(many) }.words()
    == "Without 1,200 pillars, you'd win at least 68,481 t of salt, and 4,800 m² of roof would fall."
}
