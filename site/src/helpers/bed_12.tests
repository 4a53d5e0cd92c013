// Bed 12, whose figures the museum has worked out.
import test_tabs { BrowserTab }
import ./tabs { figure, finish_mine, open_mine, trial_words }

pub const no_trial = "What if a pillar were taken away? Click one to find out."

// Lets it finish untouched, and leaves it at the Work pace.
pub fn finish_bed_12() -> BrowserTab {
  tab = open_mine(bed: 12)
  finish_mine(tab)
  tab.click("Work")
  expect trial_words(tab) == no_trial
  expect_untouched_ledger(tab)
  tab
}

pub fn expect_untouched_ledger(tab: BrowserTab) {
  expect (figure(tab, 0), figure(tab, 1), figure(tab, 2)) == (0, 2_868, 996_203)
}
