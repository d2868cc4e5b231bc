// Doppler cooling. An atom that flies toward a beam sees its light as bluer than it is. So a beam
// that's tuned to the red is absorbed by the atoms that fly toward it, and each flash slows them.
// Detunings and momenta are both measured in units of one flash.
import math { tau }
import random { Rng }
import shading { clamp, direction, ln, vec2 }
import ../rules/atom { Atom }
import ../rules/chamber
import ../rules/heading { Heading }
import ../rules/momentum { Momentum }
import ./optics { Beam, Optics, brightness }

// Light that's this far out of tune is absorbed half as often.
pub const line_width: F32 = 8

// The odds that an atom absorbs a flash in one step, on the axis of a beam that's in tune.
const best_odds: F32 = 1.5

// Slowing atoms wouldn't gather them. As in a real laboratory, a magnetic field detunes an atom by
// its distance from the focus, in favor of the beams that push it back.
const field_slope: F32 = 0.3

const hot_momentum: F32 = 24

// The temperature of sodium whose momentum is typically one unit along each axis.
const recoil_microkelvin: F32 = 2.4

pub fn hot_atom(edit rng: Rng) -> Atom {
  (turn, area) = rng.float32_pair()
  Atom(direction(turn * tau) * (area.sqrt() * chamber.radius), thermal(hot_momentum, edit rng))
}

// A random momentum, which is typically this many units along each axis.
pub fn thermal(spread: F32, edit rng: Rng) -> Momentum {
  Momentum.of_units(vec2(F32(rng.normal()), F32(rng.normal())) * spread)
}

// A few fast atoms skim the walls for a long time, crossing every beam side on. They would swamp a
// mean, so this goes by the median, which in a settled gas is ln 2 times the mean.
pub fn microkelvin(atoms: [Atom]) -> F32 {
  if atoms.is_empty() { return 0 }
  squares = atoms.map(atom => atom.momentum.in_units().length_squared()).sorted()
  recoil_microkelvin * squares[squares.size / 2] / (2 * ln(2))
}

// How readily light that's this far out of tune is absorbed, from 0 to 1.
pub fn response(detuning: F32) -> F32 {
  line_width * line_width / (line_width * line_width + detuning * detuning)
}

// In each step an atom gives off the flash that it last absorbed, may absorb another, and flies on.
pub fn step(edit atom: Atom, optics: Optics, beams: [Beam], edit rng: Rng) {
  if atom.absorbed is not none { atom.emit(Heading.random(edit rng)) }
  shine_on(edit atom, optics, beams, F32(rng.float()))
  atom.fly()
}

// `luck` is a random number from 0 to 1.
fn shine_on(edit atom: Atom, optics: Optics, beams: [Beam], luck: F32) {
  proved require atom.absorbed is none
  spec before = old atom.momentum

  // The atom gets exactly one flash from one of the beams, or else nothing.
  claim if atom.absorbed is not none {
    any beam in beams {
      atom.momentum.x == before.x + beam.heading.x and atom.momentum.y == before.y + beam.heading.y
    }
  } else {
    atom.momentum == before
  }

  var left = luck * (1 + beams.sum(beam => odds(atom, optics, beam))) - 1
  if left < 0 { return }
  for beam in beams {
    left -= odds(atom, optics, beam)
    if left < 0 {
      atom.absorb(beam.heading)
      return
    }
  }
}

fn odds(atom: Atom, optics: Optics, beam: Beam) -> F32 {
  light = brightness((atom.at - beam.source).cross(beam.direction))
  if light == 0 { return 0 }
  doppler_shift = atom.momentum.in_units().dot(beam.direction)
  past_focus = (atom.at - optics.focus).dot(beam.direction)
  past_slack = past_focus - clamp(past_focus, -optics.slack, optics.slack)
  field_shift = clamp(past_slack * field_slope, -line_width, line_width)
  best_odds * light * response(optics.tuning - doppler_shift - field_shift)
}
