// A slip of the hand doesn't spoil a catch.
import test_tabs { css, wait }
import ./lab/world { World }
import ./looking { figure, open_lab, steps_taken }
import ./rules/grid

with test_tabs

test "a catch goes just as it would have without a tap in the corner of the picture" {
  set_time_limit(8m)
  tab = open_lab()
  tab.resize(1200, 720)
  var untapped = World(1)
  tab.type("Tuning", "-16")
  untapped.optics.tuning = -16
  wait(12s)
  for _ in 0..steps_taken(tab) { untapped.step() }
  tab.click("2 · Catch")
  untapped.enter(:catching)

  wait(2s)
  box = tab.bounding_box(css("canvas"))
  tab.point_at(css("canvas"), box.width - 2.0, box.height - 2.0)
  tab.pointer_down()
  tab.pointer_up()
  wait(40s)

  for _ in untapped.steps..steps_taken(tab) { untapped.step() }
  expect figure(tab, "trapped") == grid.count(untapped.sample.held)
  expect tab.has_text(css("#advice"), "Go on to step 3.")
}
