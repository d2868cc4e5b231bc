// Momentum, in whole numbers. One flash of light carries `unit` of it.
import shading { Vec2, vec2 }
import ./heading { unit }

pub data Momentum { x: Int = 0, y: Int = 0 }

// The momentum that's nearest to this many flashes' worth.
pub fn Momentum.of_units(units: Vec2) -> Momentum {
  scaled = (units * F32(unit)).map(F32.round)
  Momentum { x: scaled.x.to_int_clamped(), y: scaled.y.to_int_clamped() }
}

pub fn Momentum.in_units(self) -> Vec2 {
  // An atom flies the way that it's been pushed.
  claim (result.x > 0) == (@x > 0) and (result.x < 0) == (@x < 0)
  claim (result.y > 0) == (@y > 0) and (result.y < 0) == (@y < 0)

  vec2(F32(@x), F32(@y)) / F32(unit)
}

pub spec fn Momentum.squared(self) -> Int { @x * @x + @y * @y }

// One is the other as it's seen in level, upright or diagonal mirrors.
pub spec fn Momentum.is_mirror_of(self, other: Momentum) -> Bool {
  (@x.abs() == other.x.abs() and @y.abs() == other.y.abs())
    or (@x.abs() == other.y.abs() and @y.abs() == other.x.abs())
}

pub spec fn Momentum.is_one_unit_from(self, other: Momentum) -> Bool {
  (x, y) = (@x - other.x, @y - other.y)
  x * x + y * y == unit * unit
}
