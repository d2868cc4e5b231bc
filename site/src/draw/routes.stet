// The tweezers, and the routes of the plan. A route shows once it's clear, and is faint until its
// move begins.
import gpu
import graphics { RenderPass }
import shading { Quad, Rgba, Vec2, abs, smoothstep }
import ../lab/tweezers { Tweezers }
import ../rules/grid { Pattern }
import ./lens { Lens }
import ./lines { Line }
import ./palette

const ring_radius: F32 = 0.68

pub fn draw(edit pass: RenderPass, tweezers: Tweezers, held: Pattern, lens: Lens) {
  lines.draw(edit pass, legs(tweezers, held), 0.05, lens)
  pass.draw_quads(
    gpu.Buffer.of(tweezers.jobs.filter_map(job => tweezers.place_of(job))),
    :add,
    at => Quad.square(at, 2 * ring_radius),
    (pixel, at) => ring_color(pixel.position_2d() - at, lens),
  )
}

fn legs(tweezers: Tweezers, held: Pattern) -> List<Line> {
  var found = List<Line>()
  for job in tweezers.jobs {
    if job.route[1..].any(site => held[site]) { continue }
    light: F32 = if job.came_from is none { 0.08 } else { 0.45 }
    var from = tweezers.place_of(job) else grid.place(job.route[0])
    for site in job.route {
      found.push(Line { from, to: grid.place(site), color: palette.tweezer * light })
      from = grid.place(site)
    }
  }

  found
}

fn ring_color(offset: Vec2, lens: Lens) -> Rgba {
  off_ring = abs(offset.length() - ring_radius)
  palette.tweezer.with_alpha(0.9 * lens.cover(off_ring - 0.07) + 0.1 * smoothstep(0.4, 0, off_ring))
}
