// The things that stand still: the table, the lasers' rail, and the chamber.
import math { tau }
import shading { Rgb, Vec2, abs, exp, fract, noise, rgb, smoothstep, vec2 }
import ../lab/optics { rail_radius }
import ../rules/chamber
import ./lens { Lens }

const steel = rgb(0.055, 0.07, 0.11)
const glass = rgb(0.05, 0.16, 0.25)
const wall_thickness: F32 = 4.5

pub fn color_at(at: Vec2, lens: Lens) -> Rgb {
  outside = chamber.distance_outside(at)
  vacuum = rgb(0.002, 0.0035, 0.012) + glass * (0.05 * exp(min(outside, 0) * 0.12))
  if outside < -lens.pixel { return vacuum }
  shadow = 0.3 + 0.7 * smoothstep(3, 14, outside)
  with_rail(table_color(at, lens) * shadow, at, lens)
    .mix(wall_color(at, lens), lens.cover(outside - wall_thickness))
    .mix(vacuum, lens.cover(outside))
}

// An optical table is brushed metal, with a grid of screw holes.
fn table_color(at: Vec2, lens: Lens) -> Rgb {
  from_hole = ((at / 14).map(fract) - 0.5) * 14
  hole = lens.cover(from_hole.length() - 0.9)
  lit_edge = lens.cover((from_hole - vec2(0.2, 0.3)).length() - 1)
  brushing = 0.9 + 0.2 * noise(at * vec2(0.05, 2.5))
  steel * (0.2 * exp(at.length_squared() / -30_000) * (brushing + lit_edge) * (1 - hole * 0.9))
}

fn with_rail(table: Rgb, at: Vec2, lens: Lens) -> Rgb {
  off_rail = at.length() - rail_radius
  to_tick = abs(fract(at.y.atan2(at.x) / tau * 72 + 0.5) - 0.5) * (tau * rail_radius / 72)
  tick = lens.cover(max(to_tick - 0.15, abs(off_rail - 3) - 0.8))
  table
    .mix(steel, lens.cover(abs(off_rail) - 1.2))
    .mix(steel * 0.1, lens.cover(abs(off_rail) - 0.6))
    .mix(steel * 1.5, tick)
}

// Each wall is a window, and is held by a bolted steel post at either end.
fn wall_color(at: Vec2, lens: Lens) -> Rgb {
  across = chamber.distance_outside(at) - wall_thickness / 2
  edge = smoothstep(1.2, 2.3, abs(across))

  // Folding the octagon along its mirror lines brings all eight corners to one place.
  folded = vec2(at.max_abs_component(), min(abs(at.x), abs(at.y)))
  to_corner = (folded - vec2(1, 0.41421) * (chamber.radius + wall_thickness / 2)).length()
  lamp = 1 - at.dot(vec2(0.002, 0.004))
  post = steel * (1 + edge + 2.5 * lens.cover(abs(to_corner - 0.8) - 0.3))
  (glass * (0.14 + edge * 0.8)).mix(post, lens.cover(to_corner - 8)) * lamp
}
