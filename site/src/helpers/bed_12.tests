// Bed 12, whose figures the museum has worked out.
import test_tabs { BrowserTab }
import ./tabs { figure, finish_mine, open_mine, trial_words }

pub const no_trial = "What if a pillar were taken away? Click one to find out."

// These are the words for the pillar at 240, 137, for the one at 232, 137, and for both.
pub const tall_trial =
  "Without 1 pillar, you'd win at least 300 t of salt, and 224 m² of roof would fall."

pub const small_trial =
  "Without 1 pillar, you'd win at least 200 t of salt, and 148 m² of roof would fall."

pub const both_trial =
  "Without 2 pillars, you'd win at least 500 t of salt, and 448 m² of roof would fall."

// Lets it finish untouched, and leaves it at the Work pace.
pub fn finish_bed_12() -> BrowserTab {
  tab = open_mine(bed: 12)
  finish_mine(tab)
  tab.click("Work")
  expect trial_words(tab) == no_trial
  expect_untouched_ledger(tab)
  tab
}

pub fn expect_untouched_ledger(tab: BrowserTab) {
  expect (figure(tab, 0), figure(tab, 1), figure(tab, 2)) == (0, 2_868, 996_203)
}
