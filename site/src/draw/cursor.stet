// A square around the trap that the keyboard has reached.
import graphics { RenderPass }
import shading { vec2, white }
import ../rules/grid { Site }
import ./lens { Lens }
import ./lines { Line }

pub fn draw(edit pass: RenderPass, site: Site, lens: Lens) {
  corners = [vec2(-1, -1), vec2(1, -1), vec2(1, 1), vec2(-1, 1)].map(
    corner => grid.place(site) + corner * (grid.spacing / 2)
  )
  sides = List.filled_by(4, k => Line { from: corners[k], to: corners[(k + 1) % 4], color: white })
  lines.draw(edit pass, sides, 0.08, lens)
}
