// The traps catch slow atoms at random.
import math { tau }
import random { Rng }
import shading { direction }
import ../rules/atom { Atom }
import ../rules/grid { Pattern, Site }
import ../rules/momentum { Momentum }
import ../rules/sample { Sample }
import ./sparks { Spark }

pub const trap_radius: F32 = 0.45

// An atom with more momentum than this flies straight through a trap.
const trap_depth: F32 = 5

const catch_chance = 0.01
const collision_momentum: F32 = 18

pub fn step(edit sample: Sample, shielded: Pattern, edit sparks: List<Spark>, edit rng: Rng) {
  claim sample.total == old sample.total
  claim every atom in sample.flying {
    has_collided(atom) or any before in old sample.flying { identical(atom, before) }
  }

  // Only a slow atom inside a trap is ever taken out of flight.
  claim every before in old sample.flying {
    trap_around(before) is not none or any atom in sample.flying { identical(atom, before) }
  }

  // A shielded trap stays as it is, and so does one that has no slow atom inside it.
  claim every site: Site {
    if sample.held[site] != (old sample.held)[site] {
      not shielded[site] and any atom in old sample.flying { trap_around(atom) == site }
    }
  }

  // Going backward, a catch only reorders atoms that have had their turn.
  for index in reverse 0..sample.flying.size {
    invariant every i in 0..index { identical(sample.flying[i], (old sample.flying)[i]) }

    site = trap_around(sample.flying[index]) else continue
    if shielded[site] or not rng.chance(catch_chance) { continue }
    apart = Momentum.of_units(direction(F32(rng.float()) * tau) * collision_momentum)
    sample.fall_in(index, site, apart)
    sparks.push(Spark(site, if sample.held[site] { :caught } else { :collided }))
  }
}

// An atom that has just been knocked out starts from the middle of a trap, and holds no flash.
pub spec fn has_collided(atom: Atom) -> Bool {
  atom.absorbed is none and any site: Site { identical(atom.at, grid.place(site)) }
}

// The trap that could catch this atom now.
pub fn trap_around(atom: Atom) -> Site? {
  claim if result is some(site) {
    (atom.at - grid.place(site)).length() < trap_radius
      and atom.momentum.in_units().length() < trap_depth
  }

  site = try grid.site_at(atom.at)
  is_inside = (atom.at - grid.place(site)).length() < trap_radius
  if is_inside and atom.momentum.in_units().length() < trap_depth { site } else { none }
}
