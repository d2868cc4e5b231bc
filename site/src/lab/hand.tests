import shading { vec2 }
import ./pictures { Picture }
import ./world { Stage }

fn stroke(edit world: World, from: Vec2, to: Vec2) {
  var hand = Hand()
  hand.press(edit world, from)
  hand.drag(edit world, to)
  hand.lift(edit world)

  // Once it's lifted, the pointer moves nothing.
  hand.drag(edit world, vec2(-9, -9))
}

test "a shaky tap switches a laser off without moving it, and another switches it on" {
  var world = World(1, atom_count: 0)
  stroke(edit world, vec2(120, 0), vec2(121, 2))
  expect world.optics.beams().size == 5 and world.optics.lasers[0].angle == 0
  stroke(edit world, vec2(120, 0), vec2(120, 0))
  expect world.optics.beams().size == 6
}

test "a dragged laser moves along the rail, and stays on" {
  var world = World(1, atom_count: 0)
  stroke(edit world, vec2(120, 0), vec2(0, 60))
  expect (world.optics.beams()[0].source - vec2(0, 119)).length() < 0.01
}

test "a drag in the chamber aims the beams, but not at a wall" {
  var world = World(1, atom_count: 0)
  stroke(edit world, vec2(0, 0), vec2(30, -20))
  expect world.optics.focus == vec2(30, -20)
  stroke(edit world, vec2(0, 0), vec2(0, 500))
  expect world.optics.focus == vec2(0, 70)
}

test "a press on the bare table does nothing" {
  var world = World(1, atom_count: 0)
  stroke(edit world, vec2(130, 130), vec2(10, 0))
  expect world.optics == World(1, atom_count: 0).optics
}

test "a quick stroke paints an unbroken line, and one that starts on the line rubs it out" {
  var world = World(1, atom_count: 0)
  world.enter(:arranging)
  stroke(edit world, vec2(-40, 0), vec2(40, 0))
  expect world.wanted == grid.sites().map(site => grid.row(site) == 10)
  stroke(edit world, vec2(0, 0), vec2(40, 0))
  expect world.wanted == grid.sites().map(site => grid.row(site) == 10 and grid.column(site) < 10)
}

type Gesture =
  | press(i8, i8)
  | drag(i8, i8)
  | lift
  | nudge(Arrow)
  | mark
  | enter(Stage)
  | pick(Picture)
  | free_spares

test "no order of gestures blocks a move, or puts an atom outside the chamber" (
  gestures: List<Gesture>,
) {
  set_time_limit(3m)
  var world = World(1, atom_count: 100), hand = Hand()
  world.optics.tuning = -16
  world.enter(:catching)
  for _ in 0..600 { world.step() }
  world.enter(:arranging)
  expect grid.count(world.sample.held) > 3

  for gesture in gestures {
    match gesture {
      :press(x, y) => hand.press(edit world, vec2(F32(x), F32(y)))
      :drag(x, y) => hand.drag(edit world, vec2(F32(x), F32(y)))
      :lift => hand.lift(edit world)
      :nudge(arrow) => hand.nudge(edit world, arrow)
      :mark => hand.mark(edit world)
      :enter(stage) => world.enter(stage)
      :pick(picture) => world.ask_for(picture.pattern())
      :free_spares => world.stop_and_free_spares()
    }

    for _ in 0..20 { world.step() }
  }

  expect world.sample.flying.all(atom => chamber.distance_outside(atom.at) < 0.01)
}
