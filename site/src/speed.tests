// The visitor sets the tweezers' speed, and the tour keeps its own.
import test_tabs { becomes_true, css, wait }
import ./lab/tour { Tour }
import ./lab/world { World }
import ./visiting { open_arrange, open_lab, open_loaded_lab, steps_taken }

with test_tabs

test "a visit begins at 1×, and a choice ends the tour and outlasts starting over" {
  chosen = css("[aria-labelledby=speed] [aria-pressed=true]")
  tab = open_arrange()
  expect tab.texts(chosen) == ["1×"]
  tab.click("Run by itself")
  tab.click("3×")
  expect not tab.is_checked("Run by itself")
  for target in ["Start over", "3 · Arrange"] { tab.click(target) }
  expect tab.texts(chosen) == ["3×"]
  tab.reload()
  tab.click("3 · Arrange")
  expect tab.texts(chosen) == ["1×"]
}

test "the cat is finished in a second and a half at 9×, but not at 1×" {
  set_time_limit(8m)
  speed = each("1×", "9×")
  tab = open_loaded_lab()
  tab.click(speed)
  tab.click("Cat")
  wait(1.5s)
  expect tab.is_visible("Your picture is made of 103 atoms.") == (speed == "9×")
}

test "the tour takes as long with 9× chosen as with 1×" {
  set_time_limit(8m)
  tab = open_lab()
  var twin = World(1), tour = Tour()
  for _ in 0..steps_taken(tab) { twin.step() }
  for target in ["3 · Arrange", "9×", "Run by itself"] { tab.click(target) }
  twin.enter(:arranging)
  while tour.act != :reveal {
    tour.step(edit twin)
    twin.step()
  }

  expect becomes_true(60s, () => tab.has_text(css("#advice"), "The spares are let go."))
  expect (steps_taken(tab) - twin.steps).abs() <= 8
}
