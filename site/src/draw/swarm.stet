// The flying atoms. Each is a streak, whose length and color show its speed.
import gpu
import graphics { RenderPass }
import shading { Quad, Rgba, Vec2, saturate, smoothstep }
import ../rules/atom { Atom, stride }
import ../rules/chamber
import ./lens { Lens }
import ./palette

const streak_steps: F32 = 7
const true_radius: F32 = 0.45
const halo_radius: F32 = 4

data Streak { head: Vec2, units: Vec2, glow: F32 }

pub fn draw(edit pass: RenderPass, atoms: [Atom], lens: Lens) {
  streaks =
    atoms.map(atom => Streak { head: atom.at, units: atom.momentum.in_units(), glow: atom.glow })
  all = gpu.Buffer.of(streaks)
  pass.draw_quads(
    all,
    :add,
    streak => Quad.square(streak.head, halo_radius),
    (pixel, streak) => streak.halo_at(pixel.position_2d()),
  )
  pass.draw_quads(
    all,
    :add,
    streak => Quad.stroke(streak.tail(), streak.head, radius(lens)),
    (pixel, streak) => streak.color_at(pixel.position_2d(), lens),
  )
}

// A streak that's thinner than a pixel would flicker, so it's drawn wider and dimmer.
fn radius(lens: Lens) -> F32 { max(true_radius, lens.pixel * 1.2) }

fn Streak.tail(self) -> Vec2 { @head - @units * (stride * streak_steps) }

// The slow atoms' halos are too faint to see alone, but add up to a cloud.
fn Streak.halo_at(self, at: Vec2) -> Rgba {
  speed = @units.length()
  shape = smoothstep(halo_radius, 0, (at - @head).length())
  palette.atom_color(speed * 0.7).with_alpha(shape * @glow * 0.02 * smoothstep(24, 4, speed))
}

fn Streak.color_at(self, at: Vec2, lens: Lens) -> Rgba {
  span = @head - @tail()
  along = saturate(((at - @tail()).dot(span) + 0.01) / (span.length_squared() + 0.01))
  shape = smoothstep(radius(lens), 0, (at - @tail() - span * along).length()) * along * along
  light = (0.4 + 1.4 * @glow * @glow) * true_radius / radius(lens)
  (palette.atom_color(@units.length()) * light).with_alpha(
    shape * lens.cover(chamber.distance_outside(at))
  )
}
