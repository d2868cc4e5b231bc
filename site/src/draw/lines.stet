// Bright lines with round ends, which are no brighter where they join.
import gpu
import graphics { RenderPass }
import shading { Quad, Rgb, Vec2, saturate }
import ./lens { Lens }

pub data Line { from: Vec2, to: Vec2, color: Rgb }

pub fn draw(edit pass: RenderPass, lines: [Line], radius: F32, lens: Lens) {
  pass.draw_quads(
    gpu.Buffer.of(lines),
    :max,
    line => Quad.stroke(line.from, line.to, radius + lens.pixel),
    (pixel, line) => line.color.opaque()
      * lens.cover(line.distance_to(pixel.position_2d()) - radius),
  )
}

fn Line.distance_to(self, at: Vec2) -> F32 {
  span = @to - @from
  along = saturate((at - @from).dot(span) / max(span.length_squared(), 0.0001))
  (at - @from - span * along).length()
}
