// Four buttons slide the picture.
import shading { vec2 }
import test_tabs { BrowserTab, becomes_true, css, wait }
import ./lab/pictures { Picture }
import ./looking { is_placed, look }
import ./rules/arrow { Arrow }
import ./rules/grid
import ./visiting {
  add_frames, enabled_slides, figure, is_chosen, open_arrange, open_finished, open_lab, press_keys,
  selected_frame, sites_in, steps_taken,
}

with test_tabs

test "a button is disabled if the picture is blank or would leave the grid" {
  tab = open_arrange()
  expect enabled_slides(tab) == []
  tab.click("Rocket")
  for _ in 0..3 {
    expect enabled_slides(tab) == Arrow.all
    tab.click("Slide right")
    expect not is_chosen(tab, "Rocket")
  }

  expect enabled_slides(tab) == [:left, :up, :down]
  for _ in 0..3 { tab.click("Slide left") }
  expect is_chosen(tab, "Rocket")

  tab.click("Cat")
  for _ in 0..2 {
    expect enabled_slides(tab) == [:up, :down]
    tab.click("Slide up")
  }

  expect enabled_slides(tab) == [:down]
  tab.click("Snowflake")
  expect enabled_slides(tab) == [] and tab.stored(:local, "sketchbook") is none
}

test "a slide leaves a drawing as it was saved, and a stroke then saves a second" {
  tab = open_arrange()
  press_keys(tab, "space right space down space")
  tab.click("Slide up")
  expect sites_in(tab, 1) == [220, 221, 242] and not tab.is_visible("Your drawing 2")
  expect not is_chosen(tab, "Your drawing 1")

  press_keys(tab, "down space")
  tab.reload()
  tab.click("3 · Arrange")
  expect sites_in(tab, 1) == [220, 221, 242] and sites_in(tab, 2) == [199, 200, 221, 263]
}

test "a slide leaves the frames and the selection alone, and drops the advice on a short film" {
  tab = open_arrange()
  add_frames(tab, [:rocket, :cat])
  film = tab.stored(:local, "film")
  tab.click("Play")
  expect tab.has_text(css("#advice"), "The film needs 103 more")
  tab.click("Slide down")
  expect tab.has_text(css("#advice"), "The traps are empty.")
  expect selected_frame(tab) == 2 and tab.stored(:local, "film") == film
}

test "quick clicks, taps and keys all count" {
  set_time_limit(4m)
  tab = open_lab(has_touch: true, has_gpu: false)
  tab.resize(390, 800)
  for target in ["3 · Arrange", "Rocket"] { tab.tap(target) }
  for _ in 0..3 { tab.tap("Slide left") }
  expect tab.is_disabled("Slide left")
  tab.double_click("Slide right")
  tab.press_in("Slide right", "space")
  expect is_chosen(tab, "Rocket")
}

test "a slide by keyboard ends the tour, and lowers its heart" {
  set_time_limit(8m)
  tab = open_lab()
  expect becomes_true(60s, () => tab.has_text(css("#advice"), "The spares are let go."))
  expect tab.is_checked("Run by itself") and is_chosen(tab, "Heart")
  tab.press_in("Slide down", "enter")
  expect not tab.is_checked("Run by itself") and not is_chosen(tab, "Heart")
  wait(6s)
  tab.press_in("Slide up", "enter")
  expect is_chosen(tab, "Heart")
}

fn has_just_the_rockets_atoms(tab: BrowserTab) -> Bool {
  figure(tab, "trapped") == 84 and figure(tab, "flying") == 2916
}

test "the rocket is drawn between two columns as it glides, and is whole within half a second" {
  set_time_limit(8m)
  tab = open_finished(:rocket)
  rocket = Picture.rocket.pattern()
  atoms = grid.sites().filter(site => rocket[site]).map(site => grid.place(site))

  // The tweezers' beat began as the spares went, and a look takes one beat of nine steps.
  first_step = steps_taken(tab)
  wait(2s)
  tab.set_frame_rate(60)
  while (steps_taken(tab) - first_step) % 9 != 4 { wait(5ms) }
  always(
    () => has_just_the_rockets_atoms(tab),
    () => {
      tab.click("Slide right")
      halfway = look(tab, reach: 20)
      expect atoms.all(at => is_placed(halfway.color(at + vec2(0.8, 0))))
      expect not atoms.any(at => is_placed(halfway.color(at)))

      wait(200ms)
      after = look(tab, reach: 20)
      for site in grid.sites() {
        expect is_placed(after.color(grid.place(site))) == (site > 0 and rocket[site - 1])
      }
    },
  )

  expect tab.is_visible("Your picture is made of 84 atoms.")
}

test "four presses within a tenth of a second take the rocket to the corner" {
  set_time_limit(8m)
  tab = open_finished(:rocket)
  tab.click(each("1×", "9×"))
  for way in ["left", "left", "left", "up"] {
    wait(25ms)
    tab.click("Slide {way}")
  }

  expect enabled_slides(tab) == [:right, :down]
  wait(1s)
  expect tab.is_visible("Your picture is made of 84 atoms.") and has_just_the_rockets_atoms(tab)
}

test "a film of the cat and the lowered cat changes every second, until a slide stops it" {
  set_time_limit(8m)
  tab = open_finished(:cat)
  for target in ["Add frame", "Slide down", "Add frame"] { tab.click(target) }
  film = tab.stored(:local, "film")
  tab.click("Play")
  for number in [1, 2, 1, 2] {
    expect becomes_true(1s, () => selected_frame(tab) == number)
    wait(500ms)
    expect selected_frame(tab) == number and is_chosen(tab, "Cat") == (number == 1)
  }

  tab.click("Slide up")
  expect tab.is_visible("Play") and is_chosen(tab, "Cat")
  wait(1s)
  expect tab.is_visible("Your picture is made of 103 atoms.") and selected_frame(tab) == 2
  expect film is not none and tab.stored(:local, "film") == film
  expect tab.stored(:local, "sketchbook") is none
}
