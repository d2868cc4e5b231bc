import ./loading { arranging, random_pattern }

fn run_for(edit world: World, seconds: Int) {
  for _ in 0..seconds * steps_per_second { world.step() }
}

fn loaded_world() -> World {
  var world = World(1, atom_count: 1500)
  world.optics.tuning = -16
  run_for(edit world, 12)
  world.enter(:catching)
  run_for(edit world, 18)
  world
}

test "a cold cloud fills about half of the traps, which let go when they're switched off" {
  set_time_limit(2m)
  var world = loaded_world()
  expect 180 < grid.count(world.sample.held) < 260
  expect world.sparks.any(spark => spark.cause == :collided)
  world.enter(:cooling)
  expect world.sample.flying.size == 1500
}

test "the beams stop pushing as arranging begins, and are dark half a second later" {
  var world = World(1, atom_count: 300)
  run_for(edit world, 1)
  expect world.sample.flying.any(atom => atom.absorbed is not none)
  world.enter(:arranging)
  for _ in 0..=steps_per_second / 2 {
    world.step()
    expect world.sample.flying.all(atom => atom.absorbed is none)
  }

  expect world.optics.lasers.all(laser => world.power_of(laser) == 0)
}

test "hot atoms are too fast to catch" {
  var world = World(1)
  world.optics.lasers = []
  world.enter(:catching)
  run_for(edit world, 3)
  expect grid.count(world.sample.held) < 5
}

test "only the picture is left once the spares go, even if the moves were interrupted" {
  set_time_limit(2m)
  var world = loaded_world()
  world.wanted = grid.sites().map(site => grid.row(site) < 4)
  for stage in [Stage.arranging, :catching, :arranging] {
    world.enter(stage)
    run_for(edit world, 1)
  }

  run_for(edit world, 25)
  world.stop_and_free_spares()
  expect world.sample.held == world.wanted and world.placed() == 84
}

test "a picture that's too large for one catch is finished by a second" {
  set_time_limit(2m)
  var world = loaded_world()
  world.wanted = grid.sites().map(site => grid.column(site) % 3 != 0)
  world.enter(:arranging)
  run_for(edit world, 15)
  expect world.placed() == grid.count(world.sample.held) < 294

  world.enter(:catching)
  run_for(edit world, 20)
  world.enter(:arranging)
  run_for(edit world, 25)
  expect world.placed() == 294
}

test "a second catch spares every atom of the picture, and knocks out some of the others" {
  set_time_limit(2m)
  var world = loaded_world()
  world.enter(:arranging)
  before = copy world.sample.held
  world.wanted = grid.sites().map(site => site % 2 == 0)
  world.enter(:catching)
  run_for(edit world, 10)
  lost = grid.sites().filter(site => before[site] and not world.sample.held[site])
  expect lost.size > 20 and lost.all(site => site % 2 == 1)
}

test "an arranged atom that's being moved up to make room isn't knocked out by a catch" {
  set_time_limit(2m)
  var world = loaded_world()
  world.enter(:arranging)
  world.wanted = grid.sites().map(site => [0, 2].has(site - grid.middle))
  run_for(edit world, 3)
  world.stop_and_free_spares()

  // The atom at 2 stays in the picture, but has to go on to 6, since the spare can't pass it.
  world.wanted = grid.sites().map(site => [2, 6].has(site - grid.middle))
  while not world.sample.held[grid.middle + 4] { world.step() }
  world.enter(:catching)
  for _ in 0..20 * steps_per_second {
    world.step()
    expect world.sample.held[grid.middle + 4]
  }
}

test "whenever a catch begins, it shields as many atoms as have ever been in place" (seed: Int) {
  set_time_limit(2m)
  var rng = random.new(seed), most_placed = 0
  var world = arranging(random_pattern(edit rng))
  world.ask_for(random_pattern(edit rng))
  for _ in 0..60 {
    for _ in 0..7 { world.step() }
    most_placed = max(most_placed, world.placed())
    var interrupted = copy world
    interrupted.enter(:catching)
    expect grid.count(interrupted.shielded) >= most_placed
  }
}

test "faster tweezers don't hurry the flying atoms" {
  var slow = World(1, atom_count: 50)
  slow.enter(:arranging)
  var fast = copy slow
  for _ in 0..20 {
    slow.step()
    fast.step(speed: :fast)
  }

  expect fast.sample.flying.map(atom => atom.at) == slow.sample.flying.map(atom => atom.at)
}
