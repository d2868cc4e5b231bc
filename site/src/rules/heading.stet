// The directions in which light can travel.
//
// Momentum is kept in whole numbers, so a flash can only be exactly one unit long if it ends on a
// whole point of a circle. A circle of radius 5 * 13 * 17 * 29 has 324 such points, which are close
// enough together that a beam seems to turn freely.
import random { Rng }
import shading { Vec2, vec2 }

// The momentum that one flash of light carries.
pub const unit = 32_045

pub type Part = Int where -unit <= it <= unit
pub data Heading { x: Part, y: Part } where x * x + y * y == unit * unit

const headings: List<Heading> = whole_points_of_circle()

fn whole_points_of_circle() -> List<Heading> {
  var found = List<Heading>(), y: Part = unit
  for x in 0..unit {
    while y > 0 and x * x + y * y > unit * unit { y -= 1 }
    if x * x + y * y != unit * unit { continue }
    found.push(Heading { x, y })
    found.push(Heading { x: -y, y: x })
    found.push(Heading { x: -x, y: -y })
    found.push(Heading { x: y, y: -x })
  }

  found
}

pub fn Heading.nearest(direction: Vec2) -> Heading {
  headings.max_by(heading => heading.direction().dot(direction)) else panic("there are no headings")
}

pub fn Heading.random(edit rng: Rng) -> Heading { headings[rng.below(headings.size)] }

// The same direction, as a vector of length 1.
pub fn Heading.direction(self) -> Vec2 {
  claim (result.x * F32(unit) - F32(@x)).abs() <= 0.01
  claim (result.y * F32(unit) - F32(@y)).abs() <= 0.01

  vec2(F32(@x), F32(@y)) / F32(unit)
}
