// A touch that's interrupted does nothing more.
import test_tabs { css }
import ./visiting { open_lab }

with test_tabs

// With no GPU, the grid is around (274, 264) and laser 1 is at (520, 264).
test "a tap switches a laser off, but a touch that the browser cancels doesn't" {
  set_time_limit(4m)
  tab = open_lab(has_touch: true, has_gpu: false)
  tab.click(css("summary"))
  tab.finger_down(css("canvas"), 520.0, 264.0)
  tab.cancel_touch()
  expect tab.is_checked("Laser 1")

  tab.finger_down(css("canvas"), 520.0, 264.0)
  tab.finger_up()
  expect not tab.is_checked("Laser 1")
}

test "a finger that's still down when the page moves on changes no laser and draws nothing" {
  set_time_limit(8m)
  (stage, interruption) = each(
    ("1 · Cool", "2 · Catch"),
    ("1 · Cool", "3 · Arrange"),
    ("1 · Cool", "Start over"),
    ("1 · Cool", "Run by itself"),
    ("3 · Arrange", "1 · Cool"),
    ("3 · Arrange", "2 · Catch"),
    ("3 · Arrange", "Start over"),
    ("3 · Arrange", "Run by itself"),
  )
  tab = open_lab(has_touch: true, has_gpu: false)
  tab.click(stage)
  tab.finger_down(css("canvas"), 520.0, 264.0)
  tab.press_in(interruption, "space")
  tab.finger_move(css("canvas"), 274.0, 240.0)
  tab.finger_up()

  tab.click("3 · Arrange")
  expect tab.is_disabled("Clear")
  tab.click("1 · Cool")
  tab.click(css("summary"))
  expect tab.is_checked("Laser 1") and tab.value("Angle of laser 1") == "0"
}
