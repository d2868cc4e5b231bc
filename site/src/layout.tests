// What can be seen without scrolling, and reached on a phone.
import json
import test_tabs { BrowserTab, becomes_true, css, open_tab, wait }
import ./lab/film { Film }
import ./lab/loading { first_traps }
import ./lab/sketchbook { Sketchbook }
import ./lab/world { Stage }
import ./visiting { is_chosen, open_lab, selected_frame }

with test_tabs

// Arrange has begun, with 40 drawings and enough atoms for the film.
fn open_studio(frame_count: Size, width: Int, height: Int, has_touch: Bool = false) -> BrowserTab {
  tab = open_lab(has_touch: has_touch)
  tab.resize(width, height)
  film = Film { frames: List.filled_by(frame_count, k => first_traps(1 + k % 3)) }
  sketchbook = Sketchbook { drawings: List.filled_by(40, k => first_traps(k + 1)) }
  tab.store(:local, "film", json.encode(film))
  tab.store(:local, "sketchbook", json.encode(sketchbook))
  tab.type("Tuning", "-16")
  tab.click("2 · Catch")
  wait(4s)
  tab.click("3 · Arrange")
  tab
}

fn is_inside(tab: BrowserTab, target: Str, container: Str) -> Bool {
  (inner, outer) = (tab.bounding_box(target), tab.bounding_box(container))
  outer.x <= inner.x
    and inner.x + inner.width <= outer.x + outer.width
    and outer.y <= inner.y
    and inner.y + inner.height <= outer.y + outer.height
}

const slides: List<Text> = ["Slide right", "Slide down", "Slide left", "Slide up"]

// The panel hasn't been scrolled, and shows the footer and each of these.
fn expect_in_view(tab: BrowserTab, targets: [Text]) {
  expect is_inside(tab, css("h1"), css(".contents")) and is_inside(tab, css("footer"), css("main"))
  expect targets.filter(target => not is_inside(tab, target, css(".contents"))) == []
}

test "at 1200 by 720 all that's promised in Arrange is in view, for any film and either pointer" {
  set_time_limit(8m)
  tab = open_studio(0, 1200, 720, has_touch: each(false, true))
  promised = slides + [css("#strip"), css("#play"), "1×", "3×", "9×"]
  expect_in_view(tab, promised + ["Try a sample"])
  for frame_count in 1..=24 {
    film = Film { frames: List.filled_by(frame_count, k => first_traps(1 + k % 3)) }
    tab.store(:local, "film", json.encode(film))
    expect tab.is_visible("Frame {frame_count}")
    expect_in_view(tab, promised + ["Play"])
    if frame_count == 1 { continue }
    for target in ["Play", "Let the spares go"] { tab.click(target) }
    expect_in_view(tab, promised + ["Waiting for the largest frame…"])
  }
}

test "at 1200 by 720 each frame is in view as it plays" {
  set_time_limit(8m)
  frame_count = each(12, 24)
  tab = open_studio(frame_count, 1200, 720, has_touch: each(false, true))
  for target in ["9×", "Play"] { tab.click(target) }
  for number in 1..=frame_count {
    expect becomes_true(10s, () => selected_frame(tab) == number)
    expect_in_view(tab, ["Frame {number}"])
  }
}

test "at 1200 by 720 no advice in Cool hides the ringed atom's lines, or moves a slider" {
  set_time_limit(8m)
  tab = open_lab(has_touch: each(false, true))
  tab.resize(1200, 720)
  wait(1s)
  expect_in_view(tab, [css("#tagged")])
  top = tab.bounding_box("Tuning").y
  for (slider, value, words) in [
    ("Tuning", "-16", "The swarm is cooling."),
    ("Angle of laser 6", "120", "lopsided"),
    ("Twist the beams", "20", "whirlpool"),
    ("Tuning", "-2", "resonance"),
    ("Tuning", "20", "Blue light"),
    ("Laser 1", "", "With a laser off"),
  ] {
    tab.click(css("summary"))
    if value == "" { tab.click(slider) } else { tab.type(slider, value) }
    tab.click(css("summary"))
    expect tab.has_text(css("#advice"), words) and tab.bounding_box("Tuning").y == top
    expect_in_view(tab, [css("#tagged")])
  }
}

test "at 1200 by 720 the buttons keep their size for a finger" {
  set_time_limit(8m)
  (frame_count, frame_width, frame_height) = each((12, 45, 45), (24, 34, 44))
  tab = open_studio(frame_count, 1200, 720, has_touch: true)
  for (target, width, height) in [
    ("1 · Cool", 55, 50),
    ("Cat", 45, 45),
    ("Slide left", 36, 36),
    ("Clear", 65, 44),
    ("Let the spares go", 151, 44),
    ("Play", 64, 44),
    ("1×", 36, 30),
    ("Later", 41, 36),
    ("Frame 1", frame_width, frame_height),
    ("Your drawing 1", 45, 45),
    ("Start over", 84, 36),
  ] {
    box = tab.bounding_box(target)
    expect box.width >= F64(width) and box.height >= F64(height)
  }
}

test "on a phone every frame and button can be reached, and nothing scrolls sideways" {
  set_time_limit(8m)
  tab = open_studio(24, 390, 800)
  frames = List.filled_by(24, k => "Frame {k + 1}")
  edits: List<Text> = ["Earlier", "Later", "Replace", "Remove", "Add frame"]
  for target in frames + slides + edits + ["1×", "3×", "9×", "Play", "Let the spares go"] {
    tab.click(target)
    expect not tab.overflows_horizontally(css("html"))
    expect not tab.overflows_horizontally(css("aside"))
  }

  expect tab.is_visible("Waiting for the largest frame…")
  tab.click("Stop")
}

test "Tab goes on from a button that has just disabled itself" {
  set_time_limit(8m)
  tab = open_studio(2, 1200, 720)
  tab.click("Frame 1")
  tab.press_in("Later", "enter")
  expect tab.is_disabled("Later")
  tab.press("tab")
  expect tab.is_focused("Remove")
}

fn open_with_drawings(count: Size, width: Int, height: Int) -> BrowserTab {
  drawings = List.filled_by(count, k => first_traps(k + 1))
  tab = open_tab("/")
  tab.resize(width, height)
  tab.store(:local, "sketchbook", json.encode(Sketchbook { drawings }))
  tab.reload()
  tab
}

fn is_in_window(tab: BrowserTab, target: Str, height: Int) -> Bool {
  box = tab.bounding_box(target)
  box.y >= 0.0 and box.y + box.height <= F64(height)
}

fn shows_footer(tab: BrowserTab, height: Int) -> Bool {
  is_in_window(tab, "Run by itself", height) and is_in_window(tab, "Start over", height)
}

test "with 40 drawings the footer is in view, the last can be chosen, and starting over keeps them" {
  set_time_limit(4m)
  tab = open_with_drawings(40, 1200, 720)
  tab.click("3 · Arrange")
  expect shows_footer(tab, 720) and not is_in_window(tab, "Your drawing 40", 720)

  tab.scroll_by("Cat", 0.0, 5000.0)
  expect is_in_window(tab, "Your drawing 40", 720) and shows_footer(tab, 720)
  tab.click("Your drawing 40")
  expect is_chosen(tab, "Your drawing 40")

  tab.click("Start over")
  tab.click("3 · Arrange")
  expect tab.count(css("[aria-label^='Your drawing']")) == 40
}

test "in every stage the footer stays in view, and never hides the control that has the focus" {
  set_time_limit(8m)
  (width, height) = each((1200, 720), (740, 360))
  tab = open_with_drawings(14, width, height)
  tab.click(css("summary"))
  tab.click("Laser 1")
  for stage in Stage.all {
    tab.click(stage.label)
    tab.press("tab")
    var controls = 0
    loop {
      tab.press("tab")
      expect shows_footer(tab, height)
      if tab.is_focused("Run by itself") { break }
      box = tab.bounding_box(css(":focus"))
      expect box.y >= 0.0 and box.y + box.height <= tab.bounding_box(css("footer")).y
      controls += 1
    }

    expect controls == [15, 2, 24][Int(stage)]
  }
}

test "on an upright phone the footer comes after the drawings, and takes no room from them" {
  set_time_limit(4m)
  tab = open_with_drawings(14, 390, 800)
  tab.click("3 · Arrange")
  expect not shows_footer(tab, 800)
  tab.scroll_by("Cat", 0.0, 5000.0)
  expect shows_footer(tab, 800)
}
