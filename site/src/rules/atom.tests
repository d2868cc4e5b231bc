import shading { vec2 }

test "a flash that's met head on takes one unit off, and the recoil is one unit too" {
  var atom = Atom(vec2(0, 0), Momentum { x: 5 * unit })
  atom.absorb(Heading { x: -unit, y: 0 })
  expect atom.momentum == Momentum { x: 4 * unit }
  atom.emit(Heading { x: 0, y: unit })
  expect atom.momentum == Momentum { x: 4 * unit, y: -unit }
}

test "an atom that flies straight at any wall comes straight back" {
  outward = each(Walls.all).normal * F32(each(1, -1))
  var atom = Atom(outward * 99.9, Momentum.of_units(outward * 40))
  atom.fly()
  expect atom.momentum == Momentum.of_units(outward * -40)
}

test "no atom leaves the chamber, however fast it is" (x: i32, y: i32) {
  var atom = Atom(vec2(90, 40), Momentum { x, y })
  for _ in 0..100 {
    atom.fly()
    expect chamber.distance_outside(atom.at) < 0.01
  }
}

test "no bounce takes an atom further than it could have flown" (x: i16, y: i16) {
  var atom = Atom(vec2(90, 40), Momentum { x: 200 * Int(x), y: 200 * Int(y) })
  for _ in 0..100 {
    from = atom.at
    atom.fly()
    expect (atom.at - from).length() <= atom.momentum.in_units().length() * stride + 0.001
  }
}

test "an atom absorbs only the beam that it's in, and recoils from that flash in the next step" {
  var atom = Atom(vec2(0, 0), Momentum {}), rng = random.new(1)
  beams = [
    Beam(vec2(-119, 31), Heading { x: unit, y: 0 }),
    Beam(vec2(29, -119), Heading { x: 0, y: unit }),
  ]
  atom.step(beams, edit rng, (_, _) => 1_000_000)
  expect atom.momentum == Momentum { y: unit }
  atom.step([], edit rng, (_, _) => 1_000_000)
  expect atom.absorbed is none
  expect ((atom.momentum.in_units() - vec2(0, 1)).length() - 1).abs() < 0.0001
}
