// A mine at work. This joins the rules, the miners and the chart, and needs no GPU.
import ./geology { Geology }
import ./miners/crew { Crew }
import ./picture/chart { Chart }
import ./places
import ./rules/mine { Mine }

pub type World {
  pub readonly geology: Geology,
  pub readonly mine: Mine,
  pub readonly crew: Crew,
  pub readonly chart: Chart,
}

pub fn World.new(seed: u32) -> World {
  folds = Geology(seed)
  sunk = Mine(folds.bed(), places.cell_under(places.middle))
  World { geology: folds, crew: Crew(sunk.survey, sunk.shaft, seed), mine: sunk, chart: Chart() }
}

pub fn World.step(edit self, seconds: F32) {
  cuts = @crew.choose_cuts(@mine.survey, seconds)
  _ = @mine.advance(cuts)
  @crew.begin_halls(@mine.survey)
  for cell in cuts { @chart.update_around(@mine.survey, cell) }
}
