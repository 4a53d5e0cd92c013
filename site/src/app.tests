// The frame loop: the GPU, the ledger, the pace and new beds. The page's other tests are in
// visits/.
import test_tabs { css, open_tab, wait }
import ./helpers/colors { color_at, draw, patches }
import ./helpers/tabs { figure, open_mine, work_and_pause }

with test_tabs

test "a browser with no GPU is told what it lacks" {
  expect open_tab("/").is_visible("This page needs WebGPU.")
}

test "the ledger shows the mine's figures, and a total that doesn't change" {
  set_time_limit(8m)
  tab = open_mine()
  total = figure(tab, 4)
  twin = work_and_pause(tab, 90s)
  expect tab.texts(css(".ledger div")) == [
    "Working faces {twin.crew.faces.size}",
    "Cuts refused {twin.mine.survey.required.count(is_required => is_required).with_commas()}",
    "Salt hauled {twin.mine.hauled.with_commas()} t",
    "+ in the ground {(total - twin.mine.hauled).with_commas()} t",
    "= always {twin.hidden_geology().bed().sum(rock => rock.salt).with_commas()} t",
  ]
}

test "the mine can be paused and hurried" {
  set_time_limit(8m)
  tab = open_mine()
  var hauls = List<Int>()
  for pace in ["Pause", "Hurry", "Work"] {
    tab.click(pace)
    before = figure(tab, 2)
    wait(3s)
    hauls.push(figure(tab, 2) - before)
  }

  expect hauls[0] == 0 and hauls[1] > 2 * hauls[2] > 0
}

test "a new bed starts a new mine" {
  set_time_limit(8m)
  tab = open_mine()
  wait(30s)
  (hauled, total) = (figure(tab, 2), figure(tab, 4))
  tab.click("New bed")
  wait(2s)
  expect tab.is_visible("Bed no. 2") and figure(tab, 2) < hauled and figure(tab, 4) != total

  // The view is back at the shaft.
  expect tab.is_enabled("Zoom out")
}

test "the mine is still there when a lost GPU comes back" {
  set_time_limit(8m)
  tab = open_mine()
  survey = work_and_pause(tab, 90s).mine.survey
  tab.lose_gpu(1s)
  wait(5s)
  draw(tab)
  for at in patches(2, cell => survey.is_open(cell)) { expect color_at(tab, at).r > 130 }
}
