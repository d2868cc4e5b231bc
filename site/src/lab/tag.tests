import random
import shading { vec2 }
import ../rules/beam { Beam }
import ../rules/heading { Heading, unit }
import ../rules/momentum { Momentum }

expect Tag.of_fastest([]) is none

test "a tag picks the fastest atom, and records each flash" {
  var atoms = [2, 30, 9].map(units => Atom(vec2(7, 0), Momentum { x: units * unit }))
  var tag = Tag.of_fastest(atoms) else panic("there are atoms to tag")
  tag.follow(atoms)
  var rng = random.new(1)
  atoms[1].step([Beam(vec2(119, 0), Heading { x: -unit, y: 0 })], edit rng, (_, _) => 1000)
  tag.follow(atoms)
  expect tag.flashes == 1 and tag.first_momentum == 30 and tag.momentum == 29
  expect tag.trail.map(footprint => footprint.push) == [vec2(0, 0), vec2(-1, 0)]
}
