// Helpers for the tests that open the page, use its panel and read it.
import json
import test_tabs { BrowserTab, becomes_true, css, open_blank_tab, open_tab, wait }
import ./lab/loading { sites_of }
import ./lab/pictures { Picture }
import ./lab/sketchbook { Sketchbook }
import ./rules/arrow { Arrow }
import ./rules/grid { Site }

// Drawing in software is slow, so frames are few, and are only drawn by `look`. With no GPU the
// world takes no steps, so the view stays wide.
pub fn open_lab(has_touch: Bool = false, has_gpu: Bool = true) -> BrowserTab {
  tab = open_blank_tab()
  if has_touch { tab.add_touch_screen() }
  if has_gpu { tab.add_gpu() }
  tab.resize(900, 528)
  tab.set_frame_rate(15)
  tab.visit("/")
  if has_gpu { tab.set_gpu_drawing(false) }
  tab
}

// Arrange has begun, with no GPU and no atom in the traps.
pub fn open_arrange() -> BrowserTab {
  tab = open_tab("/")
  tab.click("3 · Arrange")
  tab
}

// Arrange has begun, with no picture and more than enough atoms for the cat.
pub fn open_loaded_lab() -> BrowserTab {
  tab = open_lab()
  tab.type("Tuning", "-16")
  tab.click("2 · Catch")
  wait(8s)
  tab.click("3 · Arrange")
  expect figure(tab, "trapped") > 103
  tab
}

// The picture is finished, the spares have gone, and the speed is 1×.
pub fn open_finished(picture: Picture) -> BrowserTab {
  tab = open_loaded_lab()
  for target in ["9×", picture.title] { tab.click(target) }
  expect becomes_true(30s, () => tab.is_enabled("Let the spares go"))
  for target in ["1×", "Let the spares go"] { tab.click(target) }
  tab
}

// Presses each of these keys, with the focus on the picture.
pub fn press_keys(tab: BrowserTab, keys: Str) {
  for key in keys.words() { tab.press_in(css("canvas"), key) }
}

pub fn add_frames(tab: BrowserTab, frames: [Picture]) {
  for picture in frames {
    tab.click(picture.title)
    tab.click("Add frame")
  }
}

pub fn stage_of(tab: BrowserTab) -> Text { tab.texts(css("[role=tab][aria-selected=true]"))[0] }
pub fn advice_in(tab: BrowserTab) -> Text { tab.texts(css("#advice"))[0] }

pub fn wait_for_advice(tab: BrowserTab, words: Str) {
  expect becomes_true(30s, () => advice_in(tab) == words)
}

// Whether the button for a picture or a drawing shows as the one that's on the grid.
pub fn is_chosen(tab: BrowserTab, title: Str) -> Bool {
  tab.attribute(title, "aria-pressed") == "true"
}

// The number at the start of one of the panel's figures.
pub fn figure(tab: BrowserTab, id: Str) -> Int {
  text = tab.texts(css("#{id}"))[0]
  text.cut(' ').0.replace(",", "").to_int() else panic("the figure isn't a number")
}

// A twin of the page's world that has taken as many steps says where things ought to be drawn.
pub fn steps_taken(tab: BrowserTab) -> Int {
  tab.attribute(css("canvas"), "data-steps")?.to_int() else panic("the canvas has no step count")
}

// Each laser's angle, or none if it's off. They're listed in Cool.
pub fn lasers_in(tab: BrowserTab) -> List<Int?> {
  if not tab.is_visible("Laser 1") { tab.click(css("summary")) }
  List.filled_by(6, k => {
    angle = tab.value("Angle of laser {k + 1}").to_int() else panic("an angle isn't a number")
    if tab.is_checked("Laser {k + 1}") { some(angle) } else { none }
  })
}

pub fn enabled_slides(tab: BrowserTab) -> List<Arrow> {
  Arrow.all.filter(arrow => tab.is_enabled("Slide {arrow.name}"))
}

// The number of the frame that the strip has selected, counting from 1.
pub fn selected_frame(tab: BrowserTab) -> Int? {
  selected = css("#strip [aria-pressed=true]")
  if tab.count(selected) == 0 { return none }
  (try tab.attribute(selected, "aria-label")).strip_prefix("Frame ")?.to_int()
}

// The sites that are marked on one of the visitor's drawings in the panel.
pub fn sites_in(tab: BrowserTab, number: Int) -> List<Int> {
  circles = "[aria-label='Your drawing {number}'] circle"
  List.filled_by(tab.count(css(circles)), k => {
    [column, row] = ["cx", "cy"].map(
      name => tab.attribute(css("{circles}:nth-child({k + 1})"), name)?.to_int()
        else panic("a dot has no place")
    ) else panic("there are two axes")
    row * grid.side + column
  })
}

// The sites of each drawing under "Your drawings", in order.
pub fn drawings_in(tab: BrowserTab) -> List<List<Int>> {
  List.filled_by(tab.count(css("[aria-label^='Your drawing']")), k => sites_in(tab, k + 1))
}

// The sites of each drawing that the browser has saved, in order.
pub fn saved_in(tab: BrowserTab) -> List<List<Site>> {
  stored = json.decode<Sketchbook>(tab.stored(:local, "sketchbook") else panic("nothing is saved"))
  stored.drawings.map(sites_of)
}
