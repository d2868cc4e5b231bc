// An atom in flight. Other modules can't write its fields, so its momentum changes in three ways
// only: it absorbs a flash, gives one off, or bounces.
import shading { Vec2 }
import ./chamber { Walls }
import ./heading { Heading }
import ./momentum { Momentum }

// How far an atom flies in one step, for each unit of its momentum.
pub const stride: F32 = 0.025

const afterglow: F32 = 0.85

// An atom holds the flash that it has `absorbed` until it gives one off. That sets `glow` to 1,
// from which it fades.
pub type Atom {
  pub readonly at: Vec2,
  pub readonly momentum: Momentum,
  pub readonly absorbed: Heading? = none,
  pub readonly glow: F32 = 0,
}

pub fn Atom.new(at: Vec2, momentum: Momentum) -> Atom { Atom { at, momentum } }

pub fn Atom.absorb(edit self, beam: Heading) {
  proved require @absorbed is none

  // The change is along the beam, and is exactly one unit long.
  claim @momentum.x == old @momentum.x + beam.x and @momentum.y == old @momentum.y + beam.y
  claim @momentum.is_one_unit_from(old @momentum)
  claim @absorbed == beam

  @momentum = Momentum { x: @momentum.x + beam.x, y: @momentum.y + beam.y }
  @absorbed = beam
}

// The atom recoils from the flash that it gives off, which is why light can't stop it altogether.
pub fn Atom.emit(edit self, flash: Heading) {
  proved require @absorbed is not none
  claim @momentum.x + flash.x == old @momentum.x and @momentum.y + flash.y == old @momentum.y
  claim @absorbed is none

  @momentum = Momentum { x: @momentum.x - flash.x, y: @momentum.y - flash.y }
  @absorbed = none
  @glow = 1
}

// Moves the atom on by one step.
pub fn Atom.fly(edit self) {
  // The walls do none of the cooling.
  claim @momentum.squared() == (old @momentum).squared()

  @at += @momentum.in_units() * stride
  @glow *= afterglow
  if chamber.distance_outside(@at) <= 0 { return }
  for walls in Walls.all { @bounce_off(walls) }
}

fn Atom.bounce_off(edit self, walls: Walls) {
  outward = if @at.dot(walls.normal) > 0 { walls.normal } else { -walls.normal }
  overshoot = @at.dot(outward) - chamber.radius
  if overshoot <= 0 { return }
  @at -= outward * overshoot
  if @momentum.in_units().dot(outward) > 0 { @momentum = walls.reflect(@momentum) }
}
