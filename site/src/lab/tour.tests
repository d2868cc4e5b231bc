test "round after round, the tour cools the swarm, finishes a new picture and heats it again" {
  set_time_limit(3m)
  var world = World(3), tour = Tour()
  for picture in [Picture.cat, :whale, :rocket] {
    play_until(:load, edit tour, edit world)
    expect cooling.microkelvin(world.sample.flying) < 60
    play_until(:gather, edit tour, edit world)
    expect world.sample.held == picture.pattern()
    play_until(:cool, edit tour, edit world)
    expect 800 < cooling.microkelvin(world.sample.flying) < hottest_microkelvin
  }
}

fn play_until(act: Act, edit tour: Tour, edit world: World) {
  while tour.act != act {
    tour.step(edit world)
    world.step()
  }
}

test "the tour makes its picture after the visitor has left blue light on for a minute" {
  set_time_limit(3m)
  var world = World(1), tour = Tour()
  world.optics.tuning = 60
  for _ in 0..60 * steps_per_second { world.step() }
  play_until(:redraw, edit tour, edit world)
  expect world.placed() == grid.count(Picture.heart.pattern())
}

test "the tour makes its picture from whatever the visitor has left" {
  set_time_limit(3m)
  var world = World(2), tour = Tour()
  (world.optics.tuning, world.optics.twist) = each((F32(-12), F32(0)), (30, 20), (60, -20))
  world.optics.lasers[0].is_on = false
  world.ask_for(Picture.cat.pattern())
  world.enter(each(Stage.cooling, :catching))
  for _ in 0..each(9, 90) * steps_per_second { world.step() }
  play_until(:redraw, edit tour, edit world)
  expect world.placed() == grid.count(Picture.heart.pattern())
}
