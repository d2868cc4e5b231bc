// A touch that's interrupted does nothing more.
import test_tabs { BrowserTab, css, open_blank_tab }

with test_tabs

// With no GPU the view stays wide, with the grid around (274, 264) and laser 1 at (520, 264).
fn open_touch_screen() -> BrowserTab {
  tab = open_blank_tab()
  tab.add_touch_screen()
  tab.resize(900, 528)
  tab.visit("/")
  tab
}

test "a tap switches a laser off, but a touch that the browser cancels doesn't" {
  set_time_limit(4m)
  tab = open_touch_screen()
  tab.click(css("summary"))
  tab.finger_down(css("canvas"), 520.0, 264.0)
  tab.cancel_touch()
  expect tab.is_checked("Laser 1")

  tab.finger_down(css("canvas"), 520.0, 264.0)
  tab.finger_up()
  expect not tab.is_checked("Laser 1")
}
