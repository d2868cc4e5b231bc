// The traps catch slow atoms at random.
import math { tau }
import random { Rng }
import shading { direction }
import ../rules/atom { Atom }
import ../rules/grid { Pattern, Site }
import ../rules/momentum { Momentum }
import ../rules/sample { Sample }
import ./sparks { Spark }

pub const trap_radius: F32 = 0.45

// An atom with more momentum than this flies straight through a trap.
const trap_depth: F32 = 5

const catch_chance = 0.01
const collision_momentum: F32 = 18

// No atom falls into a trap that's `shielded`.
pub fn step(edit sample: Sample, shielded: Pattern, edit sparks: List<Spark>, edit rng: Rng) {
  // Going backward, a catch only reorders atoms that have had their turn.
  for index in reverse 0..sample.flying.size {
    site = trap_around(sample.flying[index]) else continue
    if shielded[site] or not rng.chance(catch_chance) { continue }
    apart = Momentum.of_units(direction(F32(rng.float()) * tau) * collision_momentum)
    sample.fall_in(index, site, apart)
    sparks.push(Spark(site, if sample.held[site] { :caught } else { :collided }))
  }
}

// The trap that could catch this atom now.
fn trap_around(atom: Atom) -> Site? {
  site = try grid.site_at(atom.at)
  is_inside = (atom.at - grid.place(site)).length() < trap_radius
  if is_inside and atom.momentum.in_units().length() < trap_depth { site } else { none }
}
