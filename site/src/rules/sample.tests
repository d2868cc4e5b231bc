import shading { vec2 }

fn three_atoms() -> Sample { Sample(List.filled(3, Atom(vec2(0, 0), Momentum {}))) }

test "a second atom empties a trap, and the pair fly apart from it" {
  var sample = three_atoms()
  sample.fall_in(0, 7, Momentum { x: 5, y: 2 })
  expect sample.held[7] and sample.flying.size == 2

  sample.fall_in(0, 7, Momentum { x: 5, y: 2 })
  expect not sample.held[7]
  pair = sample.flying.filter(atom => atom.at == grid.place(7)).map(atom => atom.momentum)
  expect pair == [Momentum { x: 5, y: 2 }, Momentum { x: -5, y: -2 }]
}

test "an atom can't hop onto another, over a gap, or around the end of a row" {
  var sample = three_atoms()
  sample.fall_in(0, 19, Momentum {})
  sample.fall_in(0, 20, Momentum {})
  expect not sample.hop(19, 20)
  expect not sample.hop(19, 17)
  expect not sample.hop(20, 21)
  expect sample.hop(20, 41)
}

test "an atom that's released flies on from its trap" {
  var sample = three_atoms()
  sample.fall_in(0, 7, Momentum {})
  sample.release(7, Momentum { x: 9 })
  expect sample.flying.last() == Atom(grid.place(7), Momentum { x: 9 })
}
