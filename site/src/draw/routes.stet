// Each tweezer that's at work, and the rest of its route.
import gpu
import graphics { RenderPass }
import shading { Quad, Rgba, Vec2, abs, saturate, smoothstep }
import ../lab/tweezers { Tweezers }
import ../rules/grid
import ./lens { Lens }
import ./palette

const ring_radius: F32 = 0.68
const leg_radius: F32 = 0.15

data Leg { from: Vec2, to: Vec2 }

pub fn draw(edit pass: RenderPass, tweezers: Tweezers, lens: Lens) {
  pass.draw_quads(
    gpu.Buffer.of(legs(tweezers)),
    :max,
    leg => Quad.stroke(leg.from, leg.to, leg_radius),
    (pixel, leg) => leg.color_at(pixel.position_2d(), lens),
  )
  pass.draw_quads(
    gpu.Buffer.of(tweezers.jobs.filter_map(job => tweezers.place_of(job))),
    :add,
    at => Quad.square(at, 2 * ring_radius),
    (pixel, at) => ring_color(pixel.position_2d() - at, lens),
  )
}

fn legs(tweezers: Tweezers) -> List<Leg> {
  var found = List<Leg>()
  for job in tweezers.jobs {
    var from = tweezers.place_of(job) else continue
    for site in job.route {
      found.push(Leg { from, to: grid.place(site) })
      from = grid.place(site)
    }
  }

  found
}

fn Leg.color_at(self, at: Vec2, lens: Lens) -> Rgba {
  span = @to - @from
  along = saturate((at - @from).dot(span) / max(span.length_squared(), 0.0001))
  palette.tweezer.opaque() * (0.45 * lens.cover((at - @from - span * along).length() - 0.05))
}

fn ring_color(offset: Vec2, lens: Lens) -> Rgba {
  off_ring = abs(offset.length() - ring_radius)
  palette.tweezer.with_alpha(0.9 * lens.cover(off_ring - 0.07) + 0.1 * smoothstep(0.4, 0, off_ring))
}
