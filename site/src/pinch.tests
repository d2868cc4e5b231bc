// A pinch doesn't draw.
import test_tabs { BrowserTab, css, open_blank_tab, wait }
import ./lab/pictures { Picture }
import ./looking { drawings_in }
import ./rules/grid

with test_tabs

// The picture is 390 pixels square, and its traps are this far apart once the view has closed in.
const pixels_per_trap = 15.6

fn pixel(line: Int) -> F64 { 195.0 + F64(line - 10) * pixels_per_trap }

fn put(tab: BrowserTab, finger: Int, column: Int, row: Int) {
  tab.finger_down(css("canvas"), pixel(column), pixel(row), finger: finger)
}

fn move(tab: BrowserTab, finger: Int, column: Int, row: Int) {
  tab.finger_move(css("canvas"), pixel(column), pixel(row), finger: finger)
}

fn lift(tab: BrowserTab, finger: Int) { tab.finger_up(finger: finger) }

fn open_phone() -> BrowserTab {
  tab = open_blank_tab()
  tab.add_gpu()
  tab.add_touch_screen()
  tab.resize(390, 800)
  tab.set_frame_rate(15)
  tab.visit("/")
  tab.set_gpu_drawing(false)
  tab.tap("3 · Arrange")
  wait(2s)
  tab
}

fn is_chosen(tab: BrowserTab, title: Str) -> Bool { tab.attribute(title, "aria-pressed") == "true" }

test "a pinch leaves her drawing and the cat as they were, and keeps a longer stroke" {
  set_time_limit(8m)
  tab = open_phone()
  put(tab, 1, 1, 0)
  move(tab, 1, 3, 0)
  lift(tab, 1)

  put(tab, 1, 9, 9)
  put(tab, 2, 11, 11)
  move(tab, 1, 5, 5)
  move(tab, 2, 15, 15)
  lift(tab, 1)
  move(tab, 2, 2, 15)
  lift(tab, 2)
  expect drawings_in(tab) == [[1, 2, 3]] and is_chosen(tab, "Your drawing 1")
  tab.reload()
  tab.set_gpu_drawing(false)
  tab.tap("3 · Arrange")
  wait(2s)
  expect drawings_in(tab) == [[1, 2, 3]]

  tab.tap("Cat")
  cat = Picture.cat.pattern()
  ear = cat.find(true) else panic("the cat is blank")
  put(tab, 1, grid.column(ear), grid.row(ear))
  expect not is_chosen(tab, "Cat")
  put(tab, 2, 11, 11)
  move(tab, 1, 0, 10)
  move(tab, 2, 15, 15)
  for finger in [2, 1] { lift(tab, finger) }
  expect is_chosen(tab, "Cat") and drawings_in(tab) == [[1, 2, 3]]

  put(tab, 1, 8, 0)
  move(tab, 1, 12, 0)
  put(tab, 2, 11, 11)
  move(tab, 1, 18, 0)
  move(tab, 2, 15, 20)
  for finger in [1, 2] { lift(tab, finger) }
  whiskered = [8, 9, 10, 11, 12] + grid.sites().filter(site => cat[site]).map(site => Int(site))
  expect drawings_in(tab) == [[1, 2, 3], whiskered] and is_chosen(tab, "Your drawing 2")
}
