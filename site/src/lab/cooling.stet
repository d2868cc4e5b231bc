// Doppler cooling. An atom that flies toward a beam sees its light as bluer than it is. So a beam
// that's tuned to the red is absorbed mostly by the atoms that fly toward it, and each flash slows
// them. Detunings and momenta are both measured in units of one flash.
import math { tau }
import random { Rng }
import shading { clamp, direction, ln, vec2 }
import ../rules/atom { Atom }
import ../rules/beam { Beam }
import ../rules/chamber
import ../rules/momentum { Momentum }
import ../rules/sample { Sample }
import ./optics { Optics }

// Light that's this far out of tune is absorbed half as often.
pub const line_width: F32 = 8

// Slowing atoms wouldn't gather them. As in a real laboratory, a magnetic field detunes an atom by
// its distance from the focus, in favor of the beams that push it back.
const field_slope: F32 = 0.3

const hot_momentum: F32 = 24

// The temperature of sodium whose momentum is typically one unit along each axis.
const recoil_microkelvin: F32 = 2.4

pub fn hot_atom(edit rng: Rng) -> Atom {
  (turn, area) = rng.float32_pair()
  Atom(direction(turn * tau) * (area.sqrt() * chamber.radius), thermal(hot_momentum, edit rng))
}

// A random momentum, which is typically this many units along each axis.
pub fn thermal(spread: F32, edit rng: Rng) -> Momentum {
  Momentum.of_units(vec2(F32(rng.normal()), F32(rng.normal())) * spread)
}

// A few fast atoms skim the walls for a long time, crossing every beam side on. They would swamp a
// mean, so this goes by the median, which in a settled gas is ln 2 times the mean.
pub fn microkelvin(atoms: [Atom]) -> F32 {
  if atoms.is_empty() { return 0 }
  squares = atoms.map(atom => atom.momentum.in_units().length_squared()).sorted()
  recoil_microkelvin * squares[squares.size / 2] / (2 * ln(2))
}

// How readily light that's this far out of tune is absorbed, from 0 to 1.
pub fn response(detuning: F32) -> F32 {
  line_width * line_width / (line_width * line_width + detuning * detuning)
}

pub fn step(edit sample: Sample, optics: Optics, beams: [Beam], edit rng: Rng) {
  claim sample.flying_follows(old sample, beams)

  sample.step(beams, edit rng, (atom, beam) => response_to(beam, atom, optics))
}

inline fn response_to(beam: Beam, atom: Atom, optics: Optics) -> F32 {
  doppler_shift = atom.momentum.in_units().dot(beam.direction)
  past_focus = (atom.at - optics.focus).dot(beam.direction)
  past_slack = past_focus - clamp(past_focus, -optics.slack, optics.slack)
  field_shift = clamp(past_slack * field_slope, -line_width, line_width)
  response(optics.tuning - doppler_shift - field_shift)
}
