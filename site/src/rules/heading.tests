import math { tau }
import shading { direction }

expect Set.of(headings).size == 324 and headings.size == 324
expect Heading.nearest(vec2(3, -4)) == Heading { x: 19_227, y: -25_636 }

test "the headings balance, so random flashes push no way in particular" {
  expect headings.sum(heading => heading.x) == 0
  expect headings.sum(heading => heading.y) == 0
}

test "there's a heading within two degrees of any direction" {
  for degrees in 0..360 {
    wanted = direction(F32(degrees) * tau / 360)
    expect (Heading.nearest(wanted).direction() - wanted).length() < 2 * tau / 360
  }
}
