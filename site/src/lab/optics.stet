// The lasers around the chamber, and everything about them that a visitor can adjust.
import math { tau }
import shading { Vec2, direction }
import ../rules/beam { Beam }
import ../rules/heading { Heading }

pub const laser_count = 6
pub const rail_radius: F32 = 119

// The tuning can go this far to the red, which is negative, or to the blue.
pub const tuning_range: F32 = 60
pub const twist_range: F32 = 20
const focus_range: F32 = 70
const lopsided_pushes: F32 = 1.5

// `angle` is the laser's place on the rail, clockwise from the right.
pub data Laser { angle: F32, is_on: Bool = true }

// The beams are aimed at `focus`, but each one misses it to the side by `twist`. `tuning` is the
// momentum along a beam, in units, at which an atom absorbs best. The cloud is free to spread
// `slack` from the focus before it's pushed back.
pub data Optics {
  lasers: List<Laser>,
  focus: Vec2 = Vec2.zero(),
  twist: F32 = 0,
  tuning: F32 = -36,
  slack: F32 = 0,
}

pub fn Optics.new() -> Optics {
  Optics {
    lasers: List.filled_by(laser_count, k => Laser { angle: F32(k) * tau / F32(laser_count) }),
  }
}

pub fn Laser.place(self) -> Vec2 { direction(@angle) * rail_radius }

pub fn Laser.degrees(self) -> Int { (@angle * 360 / tau).round().to_int_clamped().floor_mod(360) }

pub fn Laser.turn_to(edit self, degrees: Int) { @angle = F32(degrees) * tau / 360 }

// Moves the laser around its rail, by the angle between two places.
pub fn Laser.turn_between(edit self, from: Vec2, to: Vec2) {
  @angle += from.cross(to).atan2(from.dot(to))
}

pub fn Optics.aim_at(edit self, at: Vec2) {
  @focus = if at.length() > focus_range { at.normalize_or_zero() * focus_range } else { at }
}

pub fn Optics.has_a_laser_off(self) -> Bool { @lasers.any(laser => not laser.is_on) }

// Each laser gives one push toward the middle, and an even placing's pushes cancel out.
pub fn Optics.is_lopsided(self) -> Bool {
  var total = Vec2.zero()
  for laser in @lasers { total -= direction(laser.angle) }
  total.length() > lopsided_pushes
}

pub fn Optics.beam_of(self, laser: Laser) -> Beam {
  source = laser.place()
  to_focus = @focus - source
  heading = Heading.nearest(to_focus - to_focus.normalize_or_zero().perpendicular() * @twist)
  Beam(source, heading)
}

pub fn Optics.beams(self) -> List<Beam> {
  @lasers.filter(laser => laser.is_on).map(laser => @beam_of(laser))
}
