import test_tabs { css, wait }
import ../helpers/cells { center }
import ../helpers/pointer { ground_at }
import ../helpers/tabs { chosen, figure, open_first_screen, open_mine }

with test_tabs

test "a command's key does nothing more while it's held" {
  set_time_limit(8m)
  tab = open_mine()
  for command in commands {
    tab.key_down(command.keys)
    chosen = tab.texts(css(".bed, [aria-pressed=true], dialog h2"))
    tab.key_repeat(command.keys)
    tab.key_up(command.keys)
    expect tab.texts(css(".bed, [aria-pressed=true], dialog h2")) == chosen
  }
}

test "whichever command a visitor leaves it with, the exhibit is ready for the next" {
  set_time_limit(16m)
  tab = open_first_screen()
  for command in commands {
    // The view is left looking away from a new mine, with the pointer resting on it.
    tab.press("n")
    for _ in 0..20 { tab.press("right") }
    expect ground_at(tab, center(240, 150)) == :unseen
    tab.press(command.keys)

    wait(125s)
    is_worked_out = figure(tab, 0) == 0
    expect chosen(tab) == [if is_worked_out { "Plan" } else { "Halls" }, "Work"]
    expect tab.count(css("dialog")) == 0
    expect tab.has_text(css(".hint"), if is_worked_out { "worked out" } else { "Sweep the dark" })
    expect ground_at(tab, center(239, 150)) == :floor
  }
}
