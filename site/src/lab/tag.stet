// Follows one fast atom until it's slow, so that a visitor can see what each flash does.
import shading { Vec2 }
import ../rules/atom { Atom }

const trail_steps = 150
const least_steps = 240
const slow_momentum: F32 = 4

// Where the atom was after a step. `push` is the flash that it absorbed then, or else zero.
pub data Footprint { at: Vec2, push: Vec2 }

// `index` is into the flying atoms, so a tag is no good once one of them has been caught.
pub type Tag {
  index: Size,
  steps: Int = 0,
  pub readonly trail: List<Footprint> = [],
  pub readonly flashes: Int = 0,
  pub readonly first_momentum: F32,
  pub readonly momentum: F32,
}

pub fn Tag.of_fastest(atoms: [Atom]) -> Tag? {
  index = try atoms.find_max_by(momentum_of)
  momentum = momentum_of(atoms[index])
  Tag { index, first_momentum: momentum, momentum }
}

fn momentum_of(atom: Atom) -> F32 { atom.momentum.in_units().length() }

pub fn Tag.follow(edit self, atoms: [Atom]) {
  atom = atoms[@index]
  @steps += 1
  @momentum = momentum_of(atom)
  if atom.absorbed is not none { @flashes += 1 }
  @trail.push(Footprint { at: atom.at, push: atom.absorbed?.direction() else Vec2.zero() })
  if @trail.size > trail_steps { _ = @trail.remove(0) }
}

pub fn Tag.is_done(self) -> Bool { @steps > least_steps and @momentum < slow_momentum }
