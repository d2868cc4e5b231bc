// Helpers for the tests that look at the canvas.
import shading { Rgb, Vec2, direction, rgb, vec2 }
import test_tabs { BrowserTab, css, wait }
import vectors

// Draws the canvas afresh. Its height is expected to reach this far from the middle of the chamber.
pub fn look(tab: BrowserTab, reach: F32 = 132) -> Canvas {
  tab.set_gpu_drawing(true)
  wait(150ms)
  tab.set_gpu_drawing(false)
  box = tab.bounding_box(css("canvas"))
  middle = vec2(F32(box.width), F32(box.height)) / 2
  Canvas { tab, middle, scale: middle.y / reach }
}

// The canvas as it was last drawn. Its methods take places in the chamber's units.
pub type Canvas { tab: BrowserTab, middle: Vec2, scale: F32 }

fn Canvas.pixel(self, at: Vec2) -> vectors.Vec2<F64> { (@middle + at * @scale).to_f64() }

pub fn Canvas.drag(self, from: Vec2, to: Vec2) {
  @tab.point_at(css("canvas"), @pixel(from).x, @pixel(from).y)
  @tab.pointer_down()
  @tab.point_at(css("canvas"), @pixel(to).x, @pixel(to).y)
  @tab.pointer_up()
}

// Each channel is from 0 to 255.
pub fn Canvas.color(self, at: Vec2) -> Rgb {
  pixel = @pixel(at)
  color = @tab.color_at(css("canvas"), pixel.x, pixel.y)
  rgb(F32(color.r), F32(color.g), F32(color.b))
}

pub fn Canvas.colors_along(self, from: Vec2, to: Vec2) -> List<Rgb> {
  List.filled_by(30, k => @color(from.mix(to, F32(k) / 29)))
}

// The four arcs of the beams' sight are drawn around this place.
pub fn is_aimed_at(canvas: Canvas, at: Vec2) -> Bool {
  arcs = List.filled_by(4, k => canvas.color(at + direction((F32(k) + 0.5) * 1.571) * 20))
  arcs.all(arc => arc.b > 100 and arc.g > 80)
}

pub fn trap(column: Int, row: Int) -> Vec2 { vec2(F32(column - 10), F32(row - 10)) * 1.6 }

pub fn is_spare(color: Rgb) -> Bool { color.g > 150 and color.g > color.r + 20 }
pub fn is_placed(color: Rgb) -> Bool { color.g > 200 and is_gold(color) }
pub fn is_pink(color: Rgb) -> Bool { min(color.r, color.b) > max(color.g + 30, 110) }

pub fn is_violet(color: Rgb) -> Bool {
  color.b > 65 and color.b > color.r + 20 and color.r > color.g
}

pub fn is_dark(color: Rgb) -> Bool { max(color.r, max(color.g, color.b)) < 60 }
pub fn is_red(color: Rgb) -> Bool { color.r > 80 and color.r > 2 * color.g and color.r > color.b }
pub fn is_gold(color: Rgb) -> Bool { color.r >= color.g > 70 and color.g > color.b + 15 }

pub fn is_blue(color: Rgb) -> Bool {
  color.b > 80 and color.b > color.r + 30 and color.b > color.g
}
