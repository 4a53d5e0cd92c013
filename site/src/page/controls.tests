import test_tabs { css }
import ../visiting { open_mine }

with test_tabs

test "a command's key does nothing more while it's held" {
  set_time_limit(8m)
  tab = open_mine()
  for command in commands {
    tab.key_down(command.keys)
    chosen = tab.texts(css(".bed, [aria-pressed=true], dialog h2"))
    tab.key_repeat(command.keys)
    tab.key_up(command.keys)
    expect tab.texts(css(".bed, [aria-pressed=true], dialog h2")) == chosen
  }
}
