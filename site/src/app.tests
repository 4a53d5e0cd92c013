import test_tabs { BrowserTab, css, open_blank_tab, open_tab, wait }

with test_tabs

fn open_mine() -> BrowserTab {
  tab = open_blank_tab()
  tab.add_gpu()
  tab.resize(960, 600)
  tab.set_frame_rate(2)
  tab.visit("/")
  tab
}

// Drawing in software is slow, so only the last second is drawn.
fn watch(tab: BrowserTab, time: Duration) {
  tab.set_gpu_drawing(false)
  wait(time - 1s)
  tab.set_gpu_drawing(true)
  wait(1s)
}

test "a browser with no GPU is told what it lacks" {
  expect open_tab("/").is_visible("This page needs WebGPU.")
}

test "the first galleries are bright against the dark rock" {
  set_time_limit(2m)
  tab = open_mine()
  watch(tab, 10s)
  expect tab.color_at(css("canvas"), 481.0, 301.0).r > 150
  expect tab.color_at(css("canvas"), 100.0, 300.0).r < 40
}
