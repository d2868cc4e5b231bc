// What can be seen without scrolling, and reached on a phone.
import json
import test_tabs { BrowserTab, becomes_true, css, wait }
import ./lab/film { Film }
import ./lab/sketchbook { Sketchbook }
import ./looking { open_lab, selected_frame }
import ./rules/grid { Pattern }

with test_tabs

fn first_traps(count: Int) -> Pattern { grid.sites().map(site => site < count) }

// Arrange has begun, with 40 drawings and enough atoms for the film.
fn open_studio(frame_count: Size, width: Int, height: Int, has_touch: Bool = false) -> BrowserTab {
  tab = open_lab(has_touch: has_touch)
  tab.resize(width, height)
  film = Film { frames: List.filled_by(frame_count, k => first_traps(1 + k % 3)) }
  sketchbook = Sketchbook { drawings: List.filled_by(40, k => first_traps(k + 1)) }
  tab.store(:local, "film", json.encode(film))
  tab.store(:local, "sketchbook", json.encode(sketchbook))
  tab.type("Tuning", "-16")
  tab.click("2 · Catch")
  wait(4s)
  tab.click("3 · Arrange")
  tab
}

fn is_inside(tab: BrowserTab, target: Str, container: Str) -> Bool {
  (inner, outer) = (tab.bounding_box(target), tab.bounding_box(container))
  outer.x <= inner.x
    and inner.x + inner.width <= outer.x + outer.width
    and outer.y <= inner.y
    and inner.y + inner.height <= outer.y + outer.height
}

const slides: List<Text> = ["Slide right", "Slide down", "Slide left", "Slide up"]

test "at 1200 by 720 the slides, the strip, Play, the speed and each frame that plays are in view" {
  set_time_limit(8m)
  frame_count = each(12, 24)
  tab = open_studio(frame_count, 1200, 720, has_touch: each(false, true))
  for target in [css("h1"), css("#strip"), "Play", "1×", "9×"] {
    expect is_inside(tab, target, css(".contents"))
  }

  for target in slides { expect is_inside(tab, target, css(".contents")) }
  expect is_inside(tab, css("footer"), css("main"))
  for target in ["9×", "Play"] { tab.click(target) }
  for number in 1..=frame_count {
    expect becomes_true(10s, () => selected_frame(tab) == number)
    expect is_inside(tab, "Frame {number}", css(".contents"))
  }
}

test "at 1200 by 720 Cool shows the ringed atom's two lines" {
  set_time_limit(8m)
  tab = open_lab(has_touch: each(false, true))
  tab.resize(1200, 720)
  wait(1s)
  expect is_inside(tab, css("h1"), css(".contents"))
  expect is_inside(tab, css("#tagged"), css(".contents"))
}

test "on a phone every frame and button can be reached, and nothing scrolls sideways" {
  set_time_limit(8m)
  tab = open_studio(24, 390, 800)
  frames = List.filled_by(24, k => "Frame {k + 1}")
  edits: List<Text> = ["Earlier", "Later", "Replace", "Remove", "Add frame"]
  for target in frames + slides + edits + ["1×", "3×", "9×", "Play", "Let the spares go"] {
    tab.click(target)
    expect not tab.overflows_horizontally(css("html"))
    expect not tab.overflows_horizontally(css("aside"))
  }

  expect tab.is_visible("Waiting for the largest frame…")
  tab.click("Stop")
}

test "Tab goes on from a button that has just disabled itself" {
  set_time_limit(8m)
  tab = open_studio(2, 1200, 720)
  tab.click("Frame 1")
  tab.press_in("Later", "enter")
  expect tab.is_disabled("Later")
  tab.press("tab")
  expect tab.is_focused("Remove")
}
