// How the view and the pace go when they're left to themselves.
import test_tabs { css, wait }
import ./helpers/tabs { catch_up, figure, open_first_screen }
import ./helpers/worlds { worked_for }
import ./miners/lantern { Lantern }
import ./page/viewpoint { Viewpoint }

with test_tabs

// As the view pulls back, a resting lantern moves over the bed, and leads the miners as it goes.
// The twin's view and pace are given nothing but its spread and the time.
test "with the pointer at rest off the center, the mine goes just as its spread and the time say" {
  set_time_limit(8m)
  tab = open_first_screen(bed: 12)
  tab.press("p")
  wait(60s)
  var twin = worked_for(12, 58), sight = Viewpoint()
  catch_up(edit twin, tab, seconds: 0.5)
  canvas = tab.bounding_box(css("canvas"))
  sight.resize(canvas.width.round(), canvas.height.round())
  for _ in 0..120 { sight.keep_in_sight(twin.spread, 0.5) }

  tab.point_at(css("canvas"), 620, 200)
  tab.press("p")
  wait(60s)
  tab.press("p")
  for _ in 0..120 {
    twin.lantern = Lantern { at: sight.point_under(620, 200), is_lit: true }
    twin.run(0.5)
    sight.keep_in_sight(twin.spread, 0.5)
  }

  figures = twin.figures()
  expect [0, 1, 2].map(k => figure(tab, k)) == [figures.faces, figures.refused, figures.hauled]
}
