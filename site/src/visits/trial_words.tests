// What the page says of a trial, as the mine goes on and as visitors come and go.
import test_tabs { css, wait }
import ../helpers/bed_12 { expect_untouched_ledger, finish_bed_12, no_trial, tall_trial }
import ../helpers/cells { center }
import ../helpers/pointer { caption_at, click }
import ../helpers/tabs { catch_up, finish_mine, open_mine, trial_words }
import ../trial { Trial }
import ../world { World }

with test_tabs

test "the captions tell of the trial, and still measure the real mine" {
  set_time_limit(8m)
  tab = finish_bed_12()
  stays = "This pillar has to stay. Click to see what would fall without it."
  measured = "This roof is 4.0 m from support. Its rock allows 10 m."
  holding = caption_at(tab, center(236, 137))
  expect caption_at(tab, center(240, 137)) == stays
    and caption_at(tab, center(238, 137)) == measured

  click(tab, center(240, 137))
  for (x, y) in [(240, 137), (239, 135)] {
    expect caption_at(tab, center(x, y))
      == "This pillar is only imagined away. Click to put it back."
  }

  expect caption_at(tab, center(238, 137)) == "{measured} In your trial, it would fall."
  expect caption_at(tab, center(236, 137)) == holding and caption_at(tab, center(232, 137)) == stays

  tab.click("Put back")
  expect caption_at(tab, center(240, 137)) == stays
    and caption_at(tab, center(238, 137)) == measured
}

test "a trial is emptied for the next visitor, and by a new bed" {
  set_time_limit(8m)
  tab = finish_bed_12()
  tab.click("Pause")
  click(tab, center(240, 137))
  wait(114.5s)
  expect trial_words(tab) == tall_trial
  wait(9.5s)
  expect trial_words(tab) == no_trial
  expect_untouched_ledger(tab)

  tab.press("0")
  click(tab, center(240, 137))
  expect trial_words(tab) == tall_trial
  tab.click("New bed")
  expect trial_words(tab) == no_trial and tab.is_visible("Bed no. 13")

  // With no GPU there's no frame, so this wish is still waiting when the bed changes.
  tab.lose_gpu(1s)
  for button in ["Take all", "New bed"] { tab.click(button) }
  wait(5s)
  expect trial_words(tab) == no_trial and tab.is_visible("Bed no. 14")
  tab.click("Take all")
  expect trial_words(tab).starts_with("Without")
}

test "two taken cells grow into one pillar, while the miners work just as they would have" {
  set_time_limit(8m)
  tab = open_mine(bed: 12)
  tab.click("Pause")
  for x in [255, 257] { click(tab, center(x, 124)) }
  expect trial_words(tab).starts_with("Without 2 pillars, you'd win at least 44 t of salt")
  tab.hover(css("h1"))
  finish_mine(tab)
  expect trial_words(tab)
    == "Without 1 pillar, you'd win at least 258 t of salt, and 236 m² of roof would fall."
  expect_untouched_ledger(tab)
}

test "with every pillar taken, the words are never a second behind a mine at work" {
  set_time_limit(8m)
  tab = open_mine(bed: 12)
  tab.click("Pause")
  tab.click("Take all")
  var twin = World(12), said = Set.of([trial_words(tab)])
  catch_up(edit twin, tab)
  trial = Trial().after(twin.mine.survey, :take_all)
  tab.set_frame_rate(10)
  for _ in 0..5 {
    tab.click("Hurry")
    wait(700ms)
    tab.click("Pause")
    words = trial_words(tab)
    catch_up(edit twin, tab)
    expect words == trial.caught_up(twin.mine.survey).words()
    said.add(words)
  }

  expect said.size > 2
}
