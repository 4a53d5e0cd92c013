// The visit that README.md gives as its example.
import test_tabs { becomes_true, wait }
import ../helpers/bed_12 { no_trial, tall_trial }
import ../helpers/cells { center }
import ../helpers/ground { ground_in }
import ../helpers/pointer { caption_at, click, expect_ground }
import ../helpers/tabs { caption, chosen, ledger, open_first_screen, trial_words, wait_for_miners }

with test_tabs

test "a visit to bed 12 goes as README.md says" {
  set_time_limit(8m)
  tab = open_first_screen(bed: 12)
  tab.press("h")
  wait(50s)
  expect becomes_true(15s, () => ground_in(caption(tab)) == :missed)
  tab.press("p")
  expect chosen(tab) == ["Plan", "Pause"]
  figures: List<Text> = ["0", "2,868", "996,203 t", "658,214 t", "1,654,417 t"]
  expect ledger(tab) == figures

  // The shaft is at 240, 150, and there's only floor between it and the pillar.
  tab.press("0")
  expect_ground(tab, :floor, List.filled_by(10, k => (240, 140 + k)))
  expect caption_at(tab, center(240, 137))
    == "This pillar has to stay. Click to see what would fall without it."
  click(tab, center(240, 137))
  expect trial_words(tab) == tall_trial

  tab.click("Take all")
  expect trial_words(tab)
    == "Without 347 pillars, you'd win at least 68,481 t of salt, and 64,856 m² of roof would fall."
  tab.click("Put back")
  expect trial_words(tab) == no_trial and ledger(tab) == figures

  tab.press("p")
  click(tab, center(120, 20))
  wait_for_miners(tab)
  expect_ground(tab, :floor, [(120, 20), (126, 20), (120, 14)])
}
