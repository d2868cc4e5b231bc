// Helpers for the tests that open the page and look at its picture.
import shading { Rgb, Vec2, rgb, vec2 }
import test_tabs { BrowserTab, css, open_blank_tab, wait }
import vectors
import ./lab/pictures
import ./rules/grid

// Drawing in software is slow, so frames are few, and are only drawn by `look`.
pub fn open_lab(has_touch: Bool = false) -> BrowserTab {
  tab = open_blank_tab()
  if has_touch { tab.add_touch_screen() }
  tab.add_gpu()
  tab.resize(900, 528)
  tab.set_frame_rate(15)
  tab.visit("/")
  tab.set_gpu_drawing(false)
  tab
}

// Arrange has begun, with no picture and more than enough atoms for the cat.
pub fn open_loaded_lab() -> BrowserTab {
  tab = open_lab()
  tab.type("Tuning", "-16")
  tab.click("2 · Catch")
  wait(8s)
  tab.click("3 · Arrange")
  expect figure(tab, "trapped") > 103
  tab
}

pub fn stage_of(tab: BrowserTab) -> Text { tab.texts(css("[role=tab][aria-selected=true]"))[0] }

pub fn add_frames(tab: BrowserTab, frames: [pictures.Picture]) {
  for picture in frames {
    tab.click(picture.title)
    tab.click("Add frame")
  }
}

// The number of the frame that the strip has selected, counting from 1.
pub fn selected_frame(tab: BrowserTab) -> Int? {
  selected = css("#strip [aria-pressed=true]")
  if tab.count(selected) == 0 { return none }
  (try tab.attribute(selected, "aria-label")).strip_prefix("Frame ")?.to_int()
}

// The sites that are marked on one of the visitor's drawings in the panel.
pub fn sites_in(tab: BrowserTab, number: Int) -> List<Int> {
  dots = "[aria-label='Your drawing {number}'] circle"
  List.filled_by(tab.count(css(dots)), k => {
    [column, row] = ["cx", "cy"].map(
      name => tab.attribute(css("{dots}:nth-child({k + 1})"), name)?.to_int()
        else panic("a dot has no place")
    ) else panic("there are two axes")
    row * grid.side + column
  })
}

// The sites of each drawing under "Your drawings", in order.
pub fn drawings_in(tab: BrowserTab) -> List<List<Int>> {
  List.filled_by(tab.count(css("[aria-label^='Your drawing']")), k => sites_in(tab, k + 1))
}

// A fresh picture, whose height is expected to reach this far from the middle of the chamber.
pub fn look(tab: BrowserTab, reach: F32 = 132) -> Picture {
  tab.set_gpu_drawing(true)
  wait(150ms)
  tab.set_gpu_drawing(false)
  box = tab.bounding_box(css("canvas"))
  middle = vec2(F32(box.width), F32(box.height)) / 2
  Picture { tab, middle, scale: middle.y / reach }
}

// The number at the start of one of the panel's figures.
pub fn figure(tab: BrowserTab, id: Str) -> Int {
  text = tab.texts(css("#{id}"))[0]
  text.cut(' ').0.replace(",", "").to_int() else panic("the figure isn't a number")
}

// A twin of the page's world that has taken as many steps says where things ought to be drawn.
pub fn steps_taken(tab: BrowserTab) -> Int {
  tab.attribute(css("canvas"), "data-steps")?.to_int() else panic("the canvas has no step count")
}

// Its methods take places in the chamber's units.
pub type Picture { tab: BrowserTab, middle: Vec2, scale: F32 }

fn Picture.pixel(self, at: Vec2) -> vectors.Vec2<F64> { (@middle + at * @scale).to_f64() }

pub fn Picture.drag(self, from: Vec2, to: Vec2) {
  @tab.point_at(css("canvas"), @pixel(from).x, @pixel(from).y)
  @tab.pointer_down()
  @tab.point_at(css("canvas"), @pixel(to).x, @pixel(to).y)
  @tab.pointer_up()
}

// Each channel is from 0 to 255.
pub fn Picture.color(self, at: Vec2) -> Rgb {
  pixel = @pixel(at)
  color = @tab.color_at(css("canvas"), pixel.x, pixel.y)
  rgb(F32(color.r), F32(color.g), F32(color.b))
}

pub fn Picture.colors_along(self, from: Vec2, to: Vec2) -> List<Rgb> {
  List.filled_by(30, k => @color(from.mix(to, F32(k) / 29)))
}

pub fn trap(column: Int, row: Int) -> Vec2 { vec2(F32(column - 10), F32(row - 10)) * 1.6 }

pub fn is_spare(color: Rgb) -> Bool { color.g > 150 and color.g > color.r + 20 }
pub fn is_placed(color: Rgb) -> Bool { color.g > 200 and is_gold(color) }
pub fn is_pink(color: Rgb) -> Bool { min(color.r, color.b) > max(color.g + 30, 110) }

pub fn is_violet(color: Rgb) -> Bool {
  color.b > 65 and color.b > color.r + 20 and color.r > color.g
}

pub fn is_dark(color: Rgb) -> Bool { max(color.r, max(color.g, color.b)) < 60 }
pub fn is_red(color: Rgb) -> Bool { color.r > 80 and color.r > 2 * color.g and color.r > color.b }
pub fn is_gold(color: Rgb) -> Bool { color.r >= color.g > 70 and color.g > color.b + 15 }

pub fn is_blue(color: Rgb) -> Bool {
  color.b > 80 and color.b > color.r + 30 and color.b > color.g
}
