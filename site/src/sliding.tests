// Four buttons slide the picture.
import test_tabs { BrowserTab, becomes_true, css, open_blank_tab, open_tab, wait }
import ./looking { add_frames, open_lab, selected_frame, sites_in }
import ./rules/arrow { Arrow }

with test_tabs

fn open_arrange() -> BrowserTab {
  tab = open_tab("/")
  tab.click("3 · Arrange")
  tab
}

fn enabled_slides(tab: BrowserTab) -> List<Arrow> {
  Arrow.all.filter(arrow => tab.is_enabled("Slide {arrow.name}"))
}

fn is_picture(tab: BrowserTab, title: Str) -> Bool {
  tab.attribute(title, "aria-pressed") == "true"
}

test "a button is disabled if the picture is blank or would leave the grid" {
  tab = open_arrange()
  expect enabled_slides(tab) == []
  tab.click("Rocket")
  for _ in 0..3 {
    expect enabled_slides(tab) == Arrow.all
    tab.click("Slide right")
    expect not is_picture(tab, "Rocket")
  }

  expect enabled_slides(tab) == [:left, :up, :down]
  for _ in 0..3 { tab.click("Slide left") }
  expect is_picture(tab, "Rocket")

  tab.click("Cat")
  for _ in 0..2 {
    expect enabled_slides(tab) == [:up, :down]
    tab.click("Slide up")
  }

  expect enabled_slides(tab) == [:down]
  tab.click("Snowflake")
  expect enabled_slides(tab) == [] and tab.stored(:local, "sketchbook") is none
}

test "a slide leaves a drawing as it was saved, and a stroke then saves a second" {
  tab = open_arrange()
  for key in ["space", "right", "space", "down", "space"] { tab.press_in(css("canvas"), key) }
  tab.click("Slide up")
  expect sites_in(tab, 1) == [220, 221, 242] and not tab.is_visible("Your drawing 2")
  expect not is_picture(tab, "Your drawing 1")

  for key in ["down", "space"] { tab.press_in(css("canvas"), key) }
  tab.reload()
  tab.click("3 · Arrange")
  expect sites_in(tab, 1) == [220, 221, 242] and sites_in(tab, 2) == [199, 200, 221, 263]
}

test "a slide leaves the frames and the selection alone, and drops the advice on a short film" {
  tab = open_arrange()
  add_frames(tab, [:rocket, :cat])
  film = tab.stored(:local, "film")
  tab.click("Play")
  expect tab.has_text(css("#advice"), "The film needs 103 more")
  tab.click("Slide down")
  expect tab.has_text(css("#advice"), "The traps are empty.")
  expect selected_frame(tab) == 2 and tab.stored(:local, "film") == film
}

test "quick clicks, taps and keys all count" {
  set_time_limit(4m)
  tab = open_blank_tab()
  tab.add_touch_screen()
  tab.resize(390, 800)
  tab.visit("/")
  for target in ["3 · Arrange", "Rocket"] { tab.tap(target) }
  for _ in 0..3 { tab.tap("Slide left") }
  expect tab.is_disabled("Slide left")
  tab.double_click("Slide right")
  tab.press_in("Slide right", "space")
  expect is_picture(tab, "Rocket")
}

test "a slide by keyboard ends the tour, and lowers its heart" {
  set_time_limit(8m)
  tab = open_lab()
  expect becomes_true(60s, () => tab.has_text(css("#advice"), "The spares are let go."))
  expect tab.is_checked("Run by itself") and is_picture(tab, "Heart")
  tab.press_in("Slide down", "enter")
  expect not tab.is_checked("Run by itself") and not is_picture(tab, "Heart")
  wait(6s)
  tab.press_in("Slide up", "enter")
  expect is_picture(tab, "Heart")
}
