// The tweezers perform the film.
import test_tabs { BrowserTab, becomes_true, css, wait }
import ./visiting {
  add_frames, advice_in, drawings_in, figure, is_chosen, open_arrange, open_lab, open_loaded_lab,
  press_keys, selected_frame, wait_for_advice,
}

with test_tabs

// The heart, the cat and the whale have just begun to play.
fn open_playing_lab() -> BrowserTab {
  tab = open_loaded_lab()
  add_frames(tab, [:heart, :cat, :whale])
  for target in ["9×", "Play"] { tab.click(target) }
  tab
}

test "a film goes round with the same atoms, and stopping leaves its frame to be finished" {
  set_time_limit(8m)
  tab = open_playing_lab()
  trapped = figure(tab, "trapped")
  for (number, title) in [(1, "Heart"), (2, "Cat"), (3, "Whale"), (1, "Heart")] {
    expect advice_in(tab) == "Frame {number} of 3" and selected_frame(tab) == number
    expect is_chosen(tab, title) and figure(tab, "trapped") == trapped
    expect becomes_true(30s, () => advice_in(tab) != "Frame {number} of 3")
  }

  tab.click("Stop")
  expect advice_in(tab).ends_with("of 103 are in place.")
  wait(4s)
  expect advice_in(tab) == "Your picture is made of 103 atoms." and selected_frame(tab) == 2
  expect tab.stored(:local, "sketchbook") is none
}

test "a film that's short of atoms says so, and starts after another catch" {
  set_time_limit(8m)
  tab = open_loaded_lab()
  add_frames(tab, [:whale, :butterfly, :snowflake])
  for target in ["9×", "Cat"] { tab.click(target) }
  wait_for_advice(tab, "Your picture is made of 103 atoms.")
  for target in ["Let the spares go", "Play"] { tab.click(target) }
  expect advice_in(tab) == "The film needs 10 more atoms. Catch again in step 2."
  expect selected_frame(tab) == 2 and is_chosen(tab, "Butterfly") and tab.is_enabled("Play")

  wait(4s)
  tab.click("2 · Catch")
  expect becomes_true(60s, () => figure(tab, "trapped") > 120)
  tab.click("3 · Arrange")
  expect advice_in(tab).ends_with("of 113 are in place.")
  tab.click("Play")
  expect advice_in(tab) == "Frame 1 of 3" and is_chosen(tab, "Whale")
}

test "Play needs two frames, ends the tour, and counts a whole frame if the traps are empty" {
  tab = open_arrange()
  for _ in 0..2 {
    expect tab.is_disabled("Play")
    add_frames(tab, [:whale])
  }

  for target in ["Run by itself", "Play"] { tab.click(target) }
  expect advice_in(tab).starts_with("The film needs 87 more") and selected_frame(tab) == 1
  expect not tab.is_checked("Run by itself")
  tab.click("Cat")
  expect advice_in(tab).starts_with("The traps are empty.")
}

test "whatever changes the picture, the film or the stage stops the play, and nothing else does" {
  set_time_limit(8m)
  tab = open_playing_lab()
  for target in ["3×", "9×", "3 · Arrange"] { tab.click(target) }
  tab.press_in(css("canvas"), "left")
  expect tab.is_visible("Stop")

  for target in ["Rocket", "Clear", "Frame 1", "Add frame", "Replace", "Later", "Remove"] {
    tab.click(target)
    expect not tab.is_visible("Stop") and not advice_in(tab).starts_with("Frame")
    tab.click("Play")
    expect advice_in(tab).starts_with("Frame 1")
  }

  for target in ["2 · Catch", "3 · Arrange", "Play"] { tab.click(target) }
  other = open_arrange()
  add_frames(other, [:whale])
  expect becomes_true(1s, () => tab.is_visible("Play"))

  for target in ["Play", each("Start over", "Run by itself")] { tab.click(target) }
  expect not tab.is_visible("Stop")
  tab.click("3 · Arrange")
  expect tab.is_visible("Play") and tab.count(css("#strip .thumbnail")) == 4
}

test "forgetting a drawing doesn't stop a film that's showing it" {
  set_time_limit(8m)
  tab = open_loaded_lab()
  press_keys(tab, "space")
  for target in ["Add frame", "Add frame", "Play", "Forget this one"] { tab.click(target) }
  expect drawings_in(tab) == [] and tab.is_visible("Stop")
}

test "the spares wait for the heart, and the film plays on without them" {
  set_time_limit(8m)
  tab = open_playing_lab()
  trapped = figure(tab, "trapped")
  wait_for_advice(tab, "Frame 2 of 3")
  tab.click("Let the spares go")
  expect tab.is_disabled("Waiting for the largest frame…")
  for words in ["Frame 3 of 3", "Frame 1 of 3"] {
    wait_for_advice(tab, words)
    expect figure(tab, "trapped") == trapped
  }

  expect becomes_true(30s, () => figure(tab, "trapped") != trapped)
  expect advice_in(tab) == "Frame 1 of 3" and tab.is_disabled("Let the spares go")
  expect figure(tab, "trapped") == 105 and figure(tab, "flying") == 2895
  for words in ["Frame 2 of 3", "Frame 3 of 3"] { wait_for_advice(tab, words) }
}

test "stopping cancels the spares' going, even if the heart is made or the film is played again" {
  set_time_limit(8m)
  tab = open_playing_lab()
  trapped = figure(tab, "trapped")
  wait_for_advice(tab, "Frame 2 of 3")
  tab.click("Let the spares go")
  wait_for_advice(tab, "Frame 3 of 3")
  for target in ["Stop", "Heart"] { tab.click(target) }
  wait_for_advice(tab, "Your picture is made of 105 atoms.")
  wait(1s)
  tab.click("Play")
  wait_for_advice(tab, "Frame 2 of 3")
  expect figure(tab, "trapped") == trapped and tab.is_enabled("Let the spares go")
}

test "Cool counts every trapped atom during play, and letting them go ends the film" {
  set_time_limit(8m)
  tab = open_playing_lab()
  trapped = figure(tab, "trapped")
  tab.click("1 · Cool")
  wait_for_advice(tab, "Frame 2 of 3")
  expect trapped > 105
  expect tab.is_visible("Your film would stop, and {trapped} atoms would be let go.")
  for target in ["Let them go", "3 · Arrange"] { tab.click(target) }
  expect figure(tab, "trapped") == 0 and tab.is_visible("Play")
}

// Moves the cursor this far along the diagonal, and marks the trap there.
fn mark_diagonal(tab: BrowserTab, traps: Int) {
  tab.focus(css("canvas"))
  for _ in 0..traps.abs() {
    for key in if traps < 0 { ["up", "left"] } else { ["down", "right"] } { tab.press(key) }
  }

  tab.press("space")
}

test "Cool asks while a film's only atom is halfway, and a mark stops the film" {
  set_time_limit(8m)
  tab = open_loaded_lab()
  mark_diagonal(tab, -10)
  tab.click("Add frame")
  wait_for_advice(tab, "Your picture is made of 1 atom.")
  for target in ["Let the spares go", "Clear"] { tab.click(target) }
  mark_diagonal(tab, 20)
  for target in ["Add frame", "Play"] { tab.click(target) }
  film = tab.stored(:local, "film")
  wait_for_advice(tab, "Frame 2 of 2")
  wait(3s)

  tab.click("1 · Cool")
  expect tab.is_visible("Your film would stop, and 1 atom would be let go.")
  tab.click("Stay")
  for words in ["Frame 1 of 2", "Frame 2 of 2"] { wait_for_advice(tab, words) }

  mark_diagonal(tab, -10)
  expect becomes_true(30s, () => advice_in(tab).starts_with("The picture needs 1 more."))
  expect tab.is_visible("Play") and selected_frame(tab) == 2
  expect film is not none and tab.stored(:local, "film") == film
}

fn tab_to(tab: BrowserTab, target: Str) {
  for _ in 0..40 {
    if not tab.is_focused(target) { tab.press("tab") }
  }

  expect tab.is_focused(target)
}

test "on a first visit, keys alone catch atoms and play the sample" {
  set_time_limit(8m)
  tab = open_lab()
  wait(10s)
  tab_to(tab, "1 · Cool")
  tab.press("right")
  wait(8s)
  tab.press("right")
  tab_to(tab, "Try a sample")
  tab.press("enter")
  expect tab.is_focused("Play")
  tab.press("enter")
  for number in [1, 2, 3, 4, 1] { wait_for_advice(tab, "Frame {number} of 4") }
  tab.press("space")
  expect tab.is_focused("Play")
}
