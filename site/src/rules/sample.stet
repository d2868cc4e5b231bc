// All the atoms in the chamber. Each one is either flying or held in a trap.
import random { Rng }
import ./atom { Atom }
import ./beam { Beam }
import ./grid { Pattern, Site }
import ./momentum { Momentum }

// `held` has one Bool for each trap, so a trap has no way to keep a second atom. The claim says
// that the second one isn't simply dropped: no atom is ever lost or made.
pub type Sample {
  pub readonly flying: List<Atom>,
  pub readonly held: Pattern,
  pub readonly total: Int,
}
  claim @flying.size + grid.count(@held) == @total

pub fn Sample.new(take swarm: List<Atom>) -> Sample {
  claim result.total == swarm.size and every site: Site { not result.held[site] }

  total = swarm.size
  Sample { flying: swarm, held: grid.blank(), total }
}

// The caller says how likely each flash is, but has no way to push an atom itself.
pub fn Sample.step(edit self, beams: [Beam], edit rng: Rng, response: fn(Atom, Beam) -> F32) {
  claim @total == old @total and @held == old @held
  claim @flying_follows(old self, beams)

  for edit atom in @flying { atom.step(beams, edit rng, response) }
}

// Every flying atom has taken one step in these beams.
pub spec fn Sample.flying_follows(self, before: Sample, beams: [Beam]) -> Bool {
  @flying.size == before.flying.size
    and every i, atom in @flying { atom.follows(before.flying[i], beams) }
}

// The atoms that were flying are untouched, though others may have joined them.
pub spec fn Sample.keeps_flying(self, before: Sample) -> Bool {
  @flying.size >= before.flying.size
    and every i, atom in before.flying { identical(@flying[i], atom) }
}

// A flying atom falls into a trap. If there's one there already, the light makes the two collide,
// and they fly off in opposite directions, with the momentum `apart`. That's what leaves holes.
pub fn Sample.fall_in(edit self, index: Size, site: Site, apart: Momentum) {
  require index < @flying.size
  claim @total == old @total
  claim @held[site] == not old @held[site]
  claim every other: Site { other == site or @held[other] == (old @held)[other] }

  // It's that atom which goes, and no other.
  claim every i, before in old @flying {
    i == index or any atom in @flying { identical(atom, before) }
  }

  _ = @flying.swap_remove(index)
  if @held[site] {
    @flying.push(Atom(grid.place(site), apart))
    @flying.push(Atom(grid.place(site), Momentum { x: -apart.x, y: -apart.y }))
  }

  @held[site] = not @held[site]
}

// Lets a trap's atom go, if it has one.
pub fn Sample.release(edit self, site: Site, momentum: Momentum) {
  claim @total == old @total
  claim not @held[site]
  claim every other: Site { other == site or @held[other] == (old @held)[other] }

  if not @held[site] { return }
  @held[site] = false
  @flying.push(Atom(grid.place(site), momentum))
}

// This is the only way for an atom to get from one trap to another. It returns false, and does
// nothing, unless the hop is into an empty trap next door.
pub fn Sample.hop(edit self, from: Site, to: Site) -> Bool {
  claim @total == old @total
  claim result == (old @held[from] and not old @held[to] and grid.distance(from, to) == 1)
  claim if result { @held[to] and not @held[from] } else { identical(self, old self) }
  claim every other: Site {
    other == from or other == to or @held[other] == (old @held)[other]
  }

  if not @held[from] or @held[to] or grid.distance(from, to) != 1 { return false }
  @held[from] = false
  @held[to] = true
  true
}
