// The tagged atom's ring and trail. Each barb on the trail is a flash that arrived from that side.
import gpu
import graphics { RenderPass }
import shading { Quad, Rgb, Vec2, abs, white }
import ../lab/tag { Footprint }
import ./lens { Lens }
import ./lines { Line }

const ring_radius: F32 = 3
const barb_length: F32 = 4.5

pub fn draw(edit pass: RenderPass, trail: [Footprint], light: Rgb, lens: Lens) {
  head = trail.last() else return
  lines.draw(edit pass, lines_of(trail, light), 0.2, lens)
  pass.draw_quads(
    gpu.Buffer.of([head.at]),
    :add,
    at => Quad.square(at, 2 * ring_radius),
    (pixel, at) => {
      distance = (pixel.position_2d() - at).length()
      (white * 2.5).with_alpha(lens.cover(min(abs(distance - ring_radius) - 0.3, distance - 0.8)))
    },
  )
}

fn lines_of(trail: [Footprint], light: Rgb) -> List<Line> {
  var found = List<Line>()
  for k in 1..trail.size {
    (at, push) = (trail[k].at, trail[k].push)
    freshness = (F32(k) / F32(trail.size)).powi(2)
    found.push(Line { from: trail[k - 1].at, to: at, color: white * (1.5 * freshness) })
    if push == Vec2.zero() { continue }
    found.push(Line { from: at - push * barb_length, to: at, color: light * (5 * freshness) })
  }

  found
}
