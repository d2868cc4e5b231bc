// A touch that's interrupted does nothing more, and a pinch doesn't draw.
import json
import test_tabs { BrowserTab, becomes_true, css, wait }
import ./lab/film { Film }
import ./lab/loading { traps_at }
import ./lab/pictures { Picture }
import ./lab/sketchbook { Sketchbook }
import ./rules/grid { Pattern }
import ./visiting {
  add_frames, advice_in, drawings_in, is_chosen, lasers_in, open_lab, press_keys, saved_in,
}

with test_tabs

// With no GPU, the grid is around (274, 264) and laser 1 is at (520, 264), facing laser 4.
test "a tap switches a laser off, but a touch that the browser cancels doesn't" {
  set_time_limit(4m)
  tab = open_lab(has_touch: true, has_gpu: false)
  tab.click(css("summary"))
  tab.finger_down(css("canvas"), 520.0, 264.0)
  tab.cancel_touch()
  expect tab.is_checked("Laser 1")

  tab.finger_down(css("canvas"), 520.0, 264.0)
  tab.finger_up()
  expect not tab.is_checked("Laser 1")
}

test "of two fingers on two lasers, only the one that came down last makes a tap" {
  set_time_limit(4m)
  tab = open_lab(has_touch: true, has_gpu: false)
  tab.finger_down(css("canvas"), 520.0, 264.0, finger: 1)
  tab.finger_down(css("canvas"), 28.0, 264.0, finger: 2)
  for finger in [1, 2] { tab.finger_up(finger: finger) }
  expect lasers_in(tab) == [0, 60, 120, none, 240, 300]
}

test "a finger that's still down when the page moves on changes no laser and draws nothing" {
  set_time_limit(8m)
  (stage, interruption) = each(
    ("1 · Cool", "2 · Catch"),
    ("1 · Cool", "3 · Arrange"),
    ("1 · Cool", "Start over"),
    ("1 · Cool", "Run by itself"),
    ("3 · Arrange", "1 · Cool"),
    ("3 · Arrange", "2 · Catch"),
    ("3 · Arrange", "Start over"),
    ("3 · Arrange", "Run by itself"),
  )
  tab = open_lab(has_touch: true, has_gpu: false)
  tab.click(stage)
  tab.finger_down(css("canvas"), 520.0, 264.0)
  tab.press_in(interruption, "space")
  tab.finger_move(css("canvas"), 274.0, 240.0)
  tab.finger_up()

  tab.click("3 · Arrange")
  expect tab.is_disabled("Clear")
  tab.click("1 · Cool")
  tab.click(css("summary"))
  expect tab.is_checked("Laser 1") and tab.value("Angle of laser 1") == "0"
}

// The picture is 390 pixels square, and its traps are this far apart once the view has closed in.
const pixels_per_trap = 15.6

fn pixel(line: Int) -> F64 { 195.0 + F64(line - 10) * pixels_per_trap }

fn put(tab: BrowserTab, finger: Int, column: Int, row: Int) {
  tab.finger_down(css("canvas"), pixel(column), pixel(row), finger: finger)
}

fn move(tab: BrowserTab, finger: Int, column: Int, row: Int) {
  tab.finger_move(css("canvas"), pixel(column), pixel(row), finger: finger)
}

fn lift(tab: BrowserTab, finger: Int) { tab.finger_up(finger: finger) }

fn open_phone() -> BrowserTab {
  tab = open_lab(has_touch: true)
  tab.resize(390, 800)
  tab.tap("3 · Arrange")
  wait(2s)
  tab
}

test "a pinch leaves her drawing and the cat as they were, and keeps a longer stroke" {
  set_time_limit(8m)
  tab = open_phone()
  put(tab, 1, 1, 0)
  move(tab, 1, 3, 0)
  lift(tab, 1)

  put(tab, 1, 9, 9)
  put(tab, 2, 11, 11)
  move(tab, 1, 5, 5)
  move(tab, 2, 15, 15)
  lift(tab, 1)
  move(tab, 2, 2, 15)
  lift(tab, 2)
  expect drawings_in(tab) == [[1, 2, 3]] and is_chosen(tab, "Your drawing 1")
  tab.reload()
  tab.set_gpu_drawing(false)
  tab.tap("3 · Arrange")
  wait(2s)
  expect drawings_in(tab) == [[1, 2, 3]]

  tab.tap("Cat")
  cat = Picture.cat.pattern()
  ear = cat.find(true) else panic("the cat is blank")
  put(tab, 1, grid.column(ear), grid.row(ear))
  expect not is_chosen(tab, "Cat")
  put(tab, 2, 11, 11)
  move(tab, 1, 0, 10)
  move(tab, 2, 15, 15)
  for finger in [2, 1] { lift(tab, finger) }
  expect is_chosen(tab, "Cat") and drawings_in(tab) == [[1, 2, 3]]

  put(tab, 1, 8, 0)
  move(tab, 1, 12, 0)
  put(tab, 2, 11, 11)
  move(tab, 1, 18, 0)
  move(tab, 2, 15, 20)
  for finger in [1, 2] { lift(tab, finger) }
  whiskered = [8, 9, 10, 11, 12] + grid.sites().filter(site => cat[site]).map(site => Int(site))
  expect drawings_in(tab) == [[1, 2, 3], whiskered] and is_chosen(tab, "Your drawing 2")
}

// How the picture came to be there. Each makes a first stroke do something different.
type Start = blank | just_drawn | picked | picked_dot | frame | cat | nearly_cat

fn begin(tab: BrowserTab, start: Start) {
  var nearly_cat = Picture.cat.pattern()
  nearly_cat[1] = true
  drawings: List<Pattern> = [
    traps_at([1, 2]),
    traps_at([1]),
    nearly_cat,
    traps_at([1, 2]),
    traps_at([2]),
  ]
  tab.store(:local, "sketchbook", json.encode(Sketchbook { drawings }))
  for target in ["Cat", "Clear"] { tab.click(target) }
  match start {
    :blank => {}
    :just_drawn => touch(tab, [2, 1])
    :picked => tab.click("Your drawing 1")
    :picked_dot => tab.click("Your drawing 2")
    :frame => tab.click("Frame 1")
    :cat => tab.click("Cat")
    :nearly_cat => tab.click("Your drawing 3")
  }
}

// The first finger goes along the top row, where column -1 is off the grid.
fn trace_out(tab: BrowserTab, columns: [Int]) {
  put(tab, 1, columns[0], 0)
  for column in columns[1..] { move(tab, 1, column, 0) }
}

fn touch(tab: BrowserTab, columns: [Int]) {
  trace_out(tab, columns)
  lift(tab, 1)
}

// A second finger joins the first, and then up to three come, go and move at random.
fn fumble(tab: BrowserTab) {
  put(tab, 2, 11, 11)
  var is_down = [true, true, false]
  for _ in 0..6 {
    (k, column, row) = (Random.below(3), Random.below(grid.side), Random.below(grid.side))
    if not is_down[k] {
      put(tab, k + 1, column, row)
      is_down[k] = true
    } else if is_down.count(it => it) > 1 and Random.below(3) > 0 {
      lift(tab, k + 1)
      is_down[k] = false
    } else {
      move(tab, k + 1, column, row)
    }
  }

  tab.press_in(css("canvas"), "space")
  if Random.below(3) == 0 { return tab.cancel_touch() }
  for k in 0..3 {
    if is_down[k] { lift(tab, k + 1) }
  }
}

// What's saved now, and after one more tap, which shows the picture and which drawing was open.
fn outcome(tab: BrowserTab) -> List<List<List<grid.Site>>> {
  before = saved_in(tab)
  touch(tab, [20])
  after = saved_in(tab)
  expect after.last()?.has(20) == true
  [before, after]
}

test "after any pinch, all is as if she had made just a longer stroke, or hadn't touched at all" {
  set_time_limit(8m)
  start = each(Start.all)
  tab = open_phone()
  tab.store(:local, "film", json.encode(Film { frames: [traps_at([1, 2])] }))
  paths: List<(List<Int>, Bool)> = [
    ([-1], false),
    ([1], false),
    ([-1, 0, -1], false),
    ([3, 4], true),
    ([5, 4, 3], true),
  ]
  for (path, is_kept) in paths {
    begin(tab, start)
    if is_kept { touch(tab, path) }
    expected = outcome(tab)

    begin(tab, start)
    trace_out(tab, path)
    fumble(tab)
    expect outcome(tab) == expected
  }
}

test "a finger that's lifted behind Cool's question, or off the picture, doesn't count as down" {
  set_time_limit(8m)
  tab = open_phone()
  tab.tap("2 · Catch")
  wait(8s)
  for target in ["3 · Arrange", "Cat"] { tab.tap(target) }
  wait(2s)
  put(tab, 1, -1, 0)
  put(tab, 2, -1, 5)
  move(tab, 2, 5, 30)
  lift(tab, 2)
  tab.press_in("3 · Arrange", "right")
  expect tab.is_visible("Go back to Cool?")
  lift(tab, 1)
  for target in ["Stay", "Clear"] { tab.tap(target) }
  touch(tab, [1, 3])
  expect drawings_in(tab) == [[1, 2, 3]]
}

test "a pinch doesn't take back its first finger's trap once Space has marked another" {
  set_time_limit(8m)
  has_space = each(true, false)
  tab = open_phone()
  put(tab, 1, 3, 0)
  if has_space { press_keys(tab, "space") }
  put(tab, 2, 15, 15)
  for finger in [1, 2] { lift(tab, finger) }
  expect drawings_in(tab) == if has_space { [[3, 220]] } else { [] }
  expect tab.is_enabled("Clear") == has_space
}

test "a pinch stops a film only if its first finger lands on a trap, and saves no drawing" {
  set_time_limit(8m)
  tab = open_phone()
  tab.tap("2 · Catch")
  tab.type("Tuning", "-16")
  expect becomes_true(60s, () => advice_in(tab).ends_with("Go on to step 3."))
  tab.tap("3 · Arrange")
  add_frames(tab, [:heart, :heart])
  for target in ["9×", "Play"] { tab.tap(target) }
  for (column, plays_on) in [(-1, true), (0, false)] {
    put(tab, 1, column, 0)
    put(tab, 2, 11, 11)
    for finger in [1, 2] { lift(tab, finger) }
    expect tab.is_visible("Stop") == plays_on and is_chosen(tab, "Heart")
    if plays_on {
      expect becomes_true(30s, () => advice_in(tab) == "Frame 2 of 2")
    }
  }

  expect becomes_true(30s, () => advice_in(tab) == "Your picture is made of 105 atoms.")
  expect drawings_in(tab) == [] and saved_in(tab) == []
}
