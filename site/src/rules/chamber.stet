// The vacuum chamber is an octagon around the origin. Its walls are level, upright or diagonal, so
// a bounce only swaps or negates whole numbers, and never rounds any energy away.
import shading { Vec2, vec2 }
import ./momentum { Momentum }

// The distance from the middle of the chamber to each wall. All lengths are on this scale.
pub const radius: F32 = 100

const slant: F32 = 0.70710678

// Each case is a pair of opposite walls, and `normal` points straight out through one of them.
pub table Walls | normal: Vec2 {
  upright       | vec2(1, 0)
  level         | vec2(0, 1)
  rising        | vec2(slant, slant)
  falling       | vec2(slant, -slant)
}

pub fn Walls.reflect(self, momentum: Momentum) -> Momentum {
  claim result.squared() == momentum.squared()

  (x, y) = (momentum.x, momentum.y)
  match self {
    :upright => Momentum { x: -x, y }
    :level => Momentum { x, y: -y }
    :rising => Momentum { x: -y, y: -x }
    :falling => Momentum { x: y, y: x }
  }
}

// How far a place is beyond the walls, which is negative inside the chamber.
pub fn distance_outside(at: Vec2) -> F32 {
  (x, y) = (at.x.abs(), at.y.abs())
  max(max(x, y), (x + y) * slant) - radius
}
