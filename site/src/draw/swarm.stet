// The flying atoms. Each is a streak, whose length and color show its speed.
import gpu
import graphics { RenderPass }
import shading { Quad, Rgba, Vec2, exp, mix, saturate, smoothstep }
import ../rules/atom { Atom, stride }
import ../rules/chamber
import ./lens { Lens }
import ./palette

data Streak { head: Vec2, units: Vec2, glow: F32 }

pub fn draw(edit pass: RenderPass, atoms: [Atom], lens: Lens) {
  streaks =
    atoms.map(atom => Streak { head: atom.at, units: atom.momentum.in_units(), glow: atom.glow })
  all = gpu.Buffer.of(streaks)
  pass.draw_quads(
    all,
    :add,
    streak => Quad.square(streak.head, halo_radius(lens)),
    (pixel, streak) => streak.halo_at(pixel.position_2d(), lens),
  )
  pass.draw_quads(
    all,
    :add,
    streak => Quad.stroke(streak.tail(lens), streak.head, radius(lens)),
    (pixel, streak) => streak.color_at(pixel.position_2d(), lens),
  )
}

// From close up, flying atoms are drawn finer, so that the held ones stand out.
fn true_radius(lens: Lens) -> F32 { 0.45 * exp(-1.9 * lens.closeness) }

// A streak that's thinner than a pixel would flicker, so it's drawn wider and dimmer.
fn radius(lens: Lens) -> F32 { max(true_radius(lens), lens.pixel * 1.2) }

fn halo_radius(lens: Lens) -> F32 { 9 * true_radius(lens) }

fn Streak.tail(self, lens: Lens) -> Vec2 { @head - @units * (stride * mix(7, 3, lens.closeness)) }

// The slow atoms' halos are too faint to see alone, but add up to a cloud.
fn Streak.halo_at(self, at: Vec2, lens: Lens) -> Rgba {
  speed = @units.length()
  shape = smoothstep(halo_radius(lens), 0, (at - @head).length())
  palette.atom_color(speed * 0.7).with_alpha(shape * @glow * 0.02 * smoothstep(24, 4, speed))
}

fn Streak.color_at(self, at: Vec2, lens: Lens) -> Rgba {
  span = @head - @tail(lens)
  along = saturate(((at - @tail(lens)).dot(span) + 0.01) / (span.length_squared() + 0.01))
  shape = smoothstep(radius(lens), 0, (at - @tail(lens) - span * along).length()) * along * along
  light =
    (0.4 + 1.4 * @glow * @glow) * true_radius(lens) / radius(lens) * mix(1, 0.6, lens.closeness)
  (palette.atom_color(@units.length()) * light).with_alpha(
    shape * lens.cover(chamber.distance_outside(at))
  )
}
