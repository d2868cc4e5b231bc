// An atom in flight. Other modules can only change it by a `step`, so its momentum changes in three
// ways only: it absorbs a flash from a beam, gives one off, or bounces.
import random { Rng }
import shading { Vec2 }
import ./beam { Beam }
import ./chamber { Walls }
import ./heading { Heading, unit }
import ./momentum { Momentum }

// How far an atom flies in one step, for each unit of its momentum.
pub const stride: F32 = 0.025

const afterglow: F32 = 0.85

// The odds that an atom absorbs a flash in one step, on the axis of a beam that's in tune.
const best_odds: F32 = 1.5

// An atom holds the flash that it has `absorbed` until it gives one off. That sets `glow` to 1,
// from which it fades.
pub type Atom {
  pub readonly at: Vec2,
  pub readonly momentum: Momentum,
  pub readonly absorbed: Heading? = none,
  pub readonly glow: F32 = 0,
}

pub fn Atom.new(at: Vec2, momentum: Momentum) -> Atom { Atom { at, momentum } }

// All that may happen to an atom in one step. It absorbs no flash, or one from a beam that it's in,
// and gains exactly that. If it held a flash, it recoils by one unit. Then it flies on.
pub spec fn Atom.follows(self, before: Atom, beams: [Beam]) -> Bool {
  opaque

  is_from_a_beam = any beam in beams {
    @absorbed == beam.heading and beam.brightness_at(before.at) != 0
  }

  (@absorbed is none or is_from_a_beam) and any pushed: Momentum {
    is_pushed(before, @absorbed, pushed) and @has_flown(before.at, pushed)
  }
}

spec fn is_pushed(before: Atom, flash: Heading?, pushed: Momentum) -> Bool {
  recoil_x = pushed.x - before.momentum.x - (flash?.x else 0)
  recoil_y = pushed.y - before.momentum.y - (flash?.y else 0)
  if before.absorbed is none { return recoil_x == 0 and recoil_y == 0 }
  recoil_x * recoil_x + recoil_y * recoil_y == unit * unit
}

// An atom flies straight unless it reaches a wall.
spec fn Atom.has_flown(self, from: Vec2, momentum: Momentum) -> Bool {
  to = from + momentum.in_units() * stride
  if chamber.distance_outside(to) <= 0 {
    identical(@at, to) and @momentum == momentum
  } else {
    @momentum.is_mirror_of(momentum)
  }
}

// In each step an atom gives off the flash that it last absorbed, may absorb another, and flies on.
// `response` says how well a beam is in tune with it, from 0 to 1.
pub fn Atom.step(edit self, beams: [Beam], edit rng: Rng, response: fn(Atom, Beam) -> F32) {
  claim @follows(old self, beams)

  if @absorbed is not none { @emit(Heading.random(edit rng)) }
  @shine_on(beams, F32(rng.float()), response)
  @fly()
}

// `luck` is a random number from 0 to 1.
fn Atom.shine_on(edit self, beams: [Beam], luck: F32, response: fn(Atom, Beam) -> F32) {
  proved require @absorbed is none
  spec before = old @momentum
  claim identical(@at, old @at)

  // The atom gets exactly one flash from one of the beams that it's in, or else nothing.
  claim if @absorbed is not none {
    any beam in beams {
      @absorbed == beam.heading
        and beam.brightness_at(@at) != 0
        and @momentum.x == before.x + beam.heading.x
        and @momentum.y == before.y + beam.heading.y
    }
  } else {
    @momentum == before
  }

  var left = luck * (1 + beams.sum(beam => @odds(beam, response))) - 1
  if left < 0 { return }
  for beam in beams {
    left -= @odds(beam, response)
    if left < 0 {
      prove beam.brightness_at(@at) != 0
      @absorb(beam.heading)
      return
    }
  }
}

pub inline fn Atom.odds(self, beam: Beam, response: fn(Atom, Beam) -> F32) -> F32 {
  light = beam.brightness_at(@at)
  if light == 0 { 0 } else { best_odds * light * response(self, beam) }
}

fn Atom.absorb(edit self, beam: Heading) {
  proved require @absorbed is none

  // The change is along the beam, and is exactly one unit long.
  claim @momentum.x == old @momentum.x + beam.x and @momentum.y == old @momentum.y + beam.y
  claim @momentum.is_one_unit_from(old @momentum)
  claim @absorbed == beam

  @momentum = Momentum { x: @momentum.x + beam.x, y: @momentum.y + beam.y }
  @absorbed = beam
}

// The atom recoils from the flash that it gives off, which is why light can't stop it altogether.
fn Atom.emit(edit self, flash: Heading) {
  proved require @absorbed is not none
  claim @momentum.x + flash.x == old @momentum.x and @momentum.y + flash.y == old @momentum.y
  claim @absorbed is none

  @momentum = Momentum { x: @momentum.x - flash.x, y: @momentum.y - flash.y }
  @absorbed = none
  @glow = 1
}

// Moves the atom on by one step.
fn Atom.fly(edit self) {
  claim @has_flown(old @at, old @momentum) and @absorbed == old @absorbed

  // The walls do none of the cooling.
  claim @momentum.squared() == (old @momentum).squared()

  @at += @momentum.in_units() * stride
  @glow *= afterglow
  if chamber.distance_outside(@at) <= 0 { return }
  for walls in Walls.all { @bounce_off(walls) }
}

fn Atom.bounce_off(edit self, walls: Walls) {
  outward = if @at.dot(walls.normal) > 0 { walls.normal } else { -walls.normal }
  overshoot = @at.dot(outward) - chamber.radius
  if overshoot <= 0 { return }
  @at -= outward * overshoot
  if @momentum.in_units().dot(outward) > 0 { @momentum = walls.reflect(@momentum) }
}
