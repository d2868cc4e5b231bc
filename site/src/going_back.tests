// Going back to Cool asks first, if it would cost the visitor her picture.
import test_tabs { BrowserTab, becomes_true, css, wait }
import ./looking { is_placed, look, trap }
import ./rules/grid
import ./visiting {
  enabled_slides, figure, is_chosen, open_finished, open_lab, open_loaded_lab, press_keys, stage_of,
}

with test_tabs

fn is_asking(tab: BrowserTab) -> Bool { tab.is_visible("Go back to Cool?") }

fn finish_cat(tab: BrowserTab) {
  tab.click("Cat")
  expect becomes_true(30s, () => tab.is_visible("Your picture is made of 103 atoms."))

  // The last tweezers let go, and their sparks fade.
  wait(2s)
}

// A trapped atom twinkles, but its green is always far above an empty trap's.
fn full_traps(tab: BrowserTab) -> List<Bool> {
  canvas = look(tab, reach: 20)
  grid.sites().map(site => canvas.color(trap(grid.column(site), grid.row(site))).g > 110)
}

test "Cool asks before it lets a finished cat go, and does so only when it's told to" {
  set_time_limit(8m)
  tab = open_loaded_lab()
  finish_cat(tab)
  before = full_traps(tab)
  expect grid.count(before) == figure(tab, "trapped")

  tab.click("1 · Cool")
  wait(1s)
  expect tab.is_visible("103 atoms of your picture would be let go.")
  expect stage_of(tab) == "3 · Arrange"
  tab.click("Stay")
  expect not is_asking(tab) and stage_of(tab) == "3 · Arrange" and full_traps(tab) == before
  expect tab.is_focused("3 · Arrange")

  tab.click("1 · Cool")
  tab.click("Let them go")
  expect not is_asking(tab) and stage_of(tab) == "1 · Cool"
  expect figure(tab, "trapped") == 0 and figure(tab, "flying") == 3000
  tab.click("3 · Arrange")
  expect is_chosen(tab, "Cat")
}

test "each key that chooses Cool asks too, and keys can give either answer" {
  set_time_limit(8m)
  tab = open_loaded_lab()
  finish_cat(tab)
  trapped = figure(tab, "trapped")
  for (stage, key) in [("3 · Arrange", "right"), ("3 · Arrange", "home"), ("2 · Catch", "left")] {
    tab.click(stage)

    // The focus starts on "Stay", so a hasty Enter is safe.
    for answer in ["escape", "enter"] {
      tab.press(key)
      expect tab.is_visible("103 atoms of your picture would be let go.") and stage_of(tab) == stage
      tab.press(answer)
      expect not is_asking(tab) and stage_of(tab) == stage and tab.is_focused(stage)
      expect figure(tab, "trapped") == trapped
    }
  }

  for key in ["left", "tab", "enter"] { tab.press(key) }
  expect stage_of(tab) == "1 · Cool" and figure(tab, "trapped") == 0
  expect tab.is_focused("1 · Cool")
}

test "the question keeps count as the tweezers work behind it, and fits a phone" {
  set_time_limit(8m)
  tab = open_loaded_lab()
  tab.resize(320, 568)
  tab.click("Cat")
  tab.click("1 · Cool")
  expect is_asking(tab) and not tab.has_text(css("dialog"), "103")
  expect becomes_true(30s, () => tab.is_visible("103 atoms of your picture would be let go."))
  for target in [css("dialog"), "Stay", "Let them go"] {
    box = tab.bounding_box(target)
    expect box.x >= 0.0 and box.x + box.width <= 320.0
    expect box.y >= 0.0 and box.y + box.height <= 568.0
  }

  expect not tab.overflows_horizontally(css("dialog"))
}

test "a press that's still down when Cool asks draws nothing more" {
  set_time_limit(8m)
  tab = open_loaded_lab()
  finish_cat(tab)

  // This is just off the grid.
  tab.point_at(css("canvas"), 5.0, 264.0)
  tab.pointer_down()
  tab.press_in("3 · Arrange", "right")
  tab.press("escape")
  tab.point_at(css("canvas"), 274.0, 264.0)
  tab.pointer_up()
  expect is_chosen(tab, "Cat")
}

test "Cool goes at once if the picture holds no atom" {
  set_time_limit(8m)
  tab = open_loaded_lab()
  tab.click("1 · Cool")
  expect not is_asking(tab) and stage_of(tab) == "1 · Cool" and figure(tab, "trapped") == 0

  for target in ["3 · Arrange", "Cat", "1 · Cool"] { tab.click(target) }
  expect not is_asking(tab) and stage_of(tab) == "1 · Cool"
}

test "Cool goes at once from the tour's picture, and ends the tour" {
  set_time_limit(8m)
  tab = open_lab()
  expect becomes_true(60s, () => tab.has_text(css("#advice"), "Each dot that's left is one atom."))
  wait(200ms)
  expect figure(tab, "trapped") == 105
  tab.click("1 · Cool")
  expect not is_asking(tab) and stage_of(tab) == "1 · Cool" and figure(tab, "trapped") == 0
  expect not tab.is_checked("Run by itself")
}

test "starting over and switching on the tour don't ask" {
  set_time_limit(8m)
  tab = open_loaded_lab()
  tab.click("Cat")
  tab.click(each("Start over", "Run by itself"))
  wait(200ms)
  expect not is_asking(tab) and stage_of(tab) == "1 · Cool" and figure(tab, "trapped") == 0
}

test "Cool asks about a slid picture before any of its atoms has reached it" {
  set_time_limit(8m)
  tab = open_loaded_lab()
  press_keys(tab, "space down space")
  expect becomes_true(30s, () => tab.is_enabled("Let the spares go"))
  tab.click("Let the spares go")
  for _ in 0..10 { tab.click("Slide right") }
  tab.click("1 · Cool")
  for _ in 0..10 {
    expect tab.is_visible("2 atoms of your picture would be let go.")
    wait(200ms)
  }

  tab.click("Stay")
  expect tab.is_visible("Your picture is made of 2 atoms.")
}

// The traps whose atoms are drawn as the picture's.
fn golden_traps(tab: BrowserTab) -> List<grid.Site> {
  canvas = look(tab, reach: 20)
  grid.sites().filter(site => is_placed(canvas.color(grid.place(site))))
}

test "Cool asks about two atoms that Catch has stopped far from their picture" {
  set_time_limit(8m)
  tab = open_loaded_lab()
  press_keys(tab, "space down space")
  expect becomes_true(30s, () => tab.is_enabled("Let the spares go"))
  tab.click("Let the spares go")
  wait(20s)
  for _ in 0..10 {
    tab.click("Slide right")
    wait(100ms)
  }

  wait(200ms)
  tab.click("2 · Catch")
  stopped = golden_traps(tab)
  wait(850ms)
  tab.click("1 · Cool")
  expect tab.is_visible("2 atoms of your picture would be let go.")
  tab.click("Stay")
  expect stage_of(tab) == "2 · Catch" and golden_traps(tab) == stopped
  expect stopped is [upper, lower] and 220 < upper < 230 and lower == upper + grid.side
}

test "Cool counts all of a rocket whose glides were cut short, and Arrange then finishes it" {
  set_time_limit(8m)
  tab = open_finished(:rocket)
  for way in ["left", "left", "left", "up"] {
    wait(25ms)
    tab.click("Slide {way}")
  }

  wait(300ms)
  tab.click("2 · Catch")
  wait(500ms)
  tab.click("1 · Cool")
  for _ in 0..=10 {
    expect tab.is_visible("84 atoms of your picture would be let go.")
    wait(1s)
  }

  for target in ["Stay", "3 · Arrange"] { tab.click(target) }
  expect tab.has_text(css("#advice"), "of 84 are in place.")
  expect becomes_true(60s, () => tab.is_visible("Your picture is made of 84 atoms."))
  expect enabled_slides(tab) == [:right, :down]
}

test "Cool counts a cleared rocket's atoms until their glide is over, and then doesn't ask" {
  set_time_limit(8m)
  tab = open_finished(:rocket)
  for target in ["Slide left", "Clear", "1 · Cool"] { tab.click(target) }
  expect tab.is_visible("84 atoms of your picture would be let go.")
  wait(1s)
  expect tab.is_visible("0 atoms of your picture would be let go.")
  tab.click("Stay")
  expect figure(tab, "trapped") == 84
  tab.click("1 · Cool")
  expect not is_asking(tab) and stage_of(tab) == "1 · Cool"
}

test "Cool counts a stranded rocket's atoms though the cat is the picture, and Arrange makes it" {
  set_time_limit(8m)
  tab = open_finished(:rocket)
  for target in List.filled(3, "Slide left") + ["Cat", "2 · Catch"] { tab.click(target) }
  wait(10s)
  tab.click("1 · Cool")
  expect tab.is_visible("84 atoms of your picture would be let go.")
  for target in ["Stay", "3 · Arrange"] { tab.click(target) }
  expect becomes_true(60s, () => tab.is_visible("Your picture is made of 103 atoms."))
  expect is_chosen(tab, "Cat")
}
