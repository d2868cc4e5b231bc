// A finished picture's atoms follow its slides.
import random
import shading { vec2 }
import ../rules/arrow { Arrow }
import ../rules/grid { Pattern }
import ../rules/slide
import ./film { Film, Frame }
import ./loading { arranging, random_pattern, sites_of, traps_at }
import ./pictures { Picture }
import ./tweezers { Speed }
import ./world { Stage, World }

fn finished(picture: Pattern) -> World {
  var world = arranging(picture)
  world.ask_for(picture)
  world
}

fn is_at_rest(world: World) -> Bool {
  world.tweezers.jobs.is_empty() and not world.tweezers.have_glides_left()
}

// Runs until the tweezers rest, and returns the arrow of each step that's in a glide.
fn glide_on(edit world: World, speed: Speed) -> List<Arrow> {
  var arrows = List<Arrow>()
  while world.tweezers.have_glides_left() {
    world.step(speed: speed)
    expect world.tweezers.jobs.is_empty()
    if world.tweezers.glide is some(glide) { arrows.push(glide.arrow) }
  }

  arrows
}

test "a glide takes one hop's time, however many atoms there are, and whenever it's asked for" {
  (speed, steps) = each((Speed.slow, 9), (Speed.brisk, 3), (Speed.fast, 1))
  picture: Pattern =
    each(Picture.rocket.pattern(), grid.sites().map(site => grid.column(site) < 20))
  var world = finished(picture)
  for _ in 0..each(0, 4, 8, 9) { world.step() }
  world.slide(:right)
  expect glide_on(edit world, speed) == List.filled(steps, Arrow.right)
  expect world.sample.held == slide.slid(picture, :right)
}

test "every atom of the rocket has come the same way at each step of its glide" {
  var world = finished(Picture.rocket.pattern())
  world.slide(:up)
  while world.tweezers.glide is none { world.step() }
  for tick in 0..9 {
    for site in sites_of(world.wanted) {
      at = world.tweezers.place_in_glide(site) else panic("an atom was left behind")
      expect (at - grid.place(site) - vec2(0, 1.6 * F32(9 - tick) / 9)).length() < 0.001
    }

    world.step()
  }

  expect is_at_rest(world)
}

test "quick presses move the picture at once, and its atoms glide once for each" {
  (speed, steps) = each((Speed.slow, 9), (Speed.fast, 1))
  presses: List<Arrow> = each([Arrow.left, :left, :left, :up], [Arrow.left, :right, :up, :down])
  var world = finished(Picture.rocket.pattern()), picture = Picture.rocket.pattern()
  for arrow in presses {
    world.slide(arrow)
    picture = slide.slid(picture, arrow)
    expect world.wanted == picture
  }

  expect glide_on(edit world, speed) == presses.flat_map(arrow => List.filled(steps, arrow))
  expect world.sample.held == picture
}

test "a picture that lacks an atom is left to the tweezers, just as if it had been picked" {
  rocket = Picture.rocket.pattern()
  var held = copy rocket
  (held[0], held[grid.side + 10]) = (true, false)
  var world = arranging(held)
  world.ask_for(rocket)
  var twin = copy world
  world.slide(:down)
  twin.ask_for(world.wanted)
  for _ in 0..600 {
    world.step(speed: :fast)
    twin.step(speed: :fast)
    expect world.sample.held == twin.sample.held and not world.tweezers.have_glides_left()
  }

  expect world.placed() == 84
}

test "a filled picture glides even though a tweezer is still carrying a spare" {
  var world = arranging(grid.sites().map(site => site == 0 or site == grid.middle))
  world.mark(grid.middle, true)
  world.mark(20, true)
  world.mark(10, true)
  while not world.sample.held[2] { world.step() }
  for site in [10, 20] { world.mark(site, false) }
  world.slide(:left)
  for _ in 0..18 { world.step() }
  expect is_at_rest(world)
  expect sites_of(world.sample.held) == [2, grid.middle - 1]
}

test "a mark made before the atoms have caught up is filled after their glides" {
  var world = finished(Picture.rocket.pattern())
  for _ in 0..3 { world.slide(:right) }
  world.mark(grid.side + 13, false)
  world.mark(0, true)
  while world.tweezers.have_glides_left() { world.step() }
  expect world.placed() == 83
  while not is_at_rest(world) { world.step() }
  expect world.placed() == 84
}

// Runs until the film moves on. Returns how many steps were in a glide, were at rest with the frame
// filled, and had the tweezers at work.
fn tally_frame(edit world: World, speed: Speed) -> (Int, Int, Int) {
  current = world.playback?.current
  var gliding = 0, held = 0, carrying = 0
  while world.playback?.current == current {
    world.step(speed: speed)
    if world.tweezers.glide is not none { gliding += 1 }
    if is_at_rest(world) and world.placed() == grid.count(world.wanted) { held += 1 }
    if not world.tweezers.jobs.is_empty() { carrying += 1 }
    world.run_film()
  }

  (gliding, held, carrying)
}

test "a film of the cat and the lowered cat glides from the start, with or without spares" {
  (speed, steps) = each((Speed.slow, 9), (Speed.brisk, 3), (Speed.fast, 1))
  cat = Picture.cat.pattern()
  spare_share = each(0.0, 0.5, 1.0)
  var rng = random.new(1)
  var world = arranging(cat.map(is_wanted => is_wanted or rng.chance(spare_share)))
  world.ask_for(cat)
  world.slide(:down)
  _ = glide_on(edit world, speed)
  _ = world.play(Film { frames: [cat, world.wanted] })
  for _ in 0..5 {
    first_step = world.steps
    expect tally_frame(edit world, speed) == (steps, 30, 0) and world.steps - first_step < 60
  }
}

test "a frame that's two traps on, or only partly the one before, is left to the tweezers" {
  frames: List<Pattern> = [[30, 31], [31, 32], [33, 34], [34, 36]].map(sites => traps_at(sites))
  var world = finished(frames[0])
  _ = world.play(Film { frames: frames.map(frame => Frame(frame)) })
  expect tally_frame(edit world, :slow) == (0, 30, 0)
  for is_glide in [true, false, false, false, true] {
    (gliding, held, carrying) = tally_frame(edit world, :slow)
    expect (gliding > 0) == is_glide and (carrying > 0) != is_glide and held == 30
  }
}

type Steps = Int where 0 <= it <= 12
type Deed = press(Arrow) | toggle(Steps) | run(Steps, Speed) | finish | release | catch_again
type Deeds = List<Deed> where it.size <= 30

test "the picture is filled where it ends up, whatever comes between the slides" (
  seed: Int,
  deeds: Deeds,
) {
  set_time_limit(4m)
  var rng = random.new(seed)
  var world = arranging(random_pattern(edit rng))
  world.ask_for(grid.sites().map(site => grid.distance(site, grid.middle) < 5 and rng.chance(0.6)))
  for deed in [Deed.finish] + deeds + [Deed.finish] {
    match deed {
      :press(arrow) => if slide.is_allowed(world.wanted, arrow) { world.slide(arrow) }
      :toggle(k) => world.mark(grid.middle + k, not world.wanted[grid.middle + k])
      :run(steps, speed) => for _ in 0..steps { world.step(speed: speed) }
      :release => if world.can_let_spares_go() { world.let_spares_go() }
      :catch_again => for stage in [Stage.catching, :arranging] { world.enter(stage) }
      :finish => {
        world.step(speed: :fast)
        while not is_at_rest(world) { world.step(speed: :fast) }
        expect world.placed() == min(grid.count(world.wanted), grid.count(world.sample.held))
      }
    }
  }
}

test "a catch shields all of a picture whose atoms haven't caught up with its slides" {
  var world = finished(Picture.rocket.pattern())
  for arrow in [Arrow.left, :left, :left, :up] { world.slide(arrow) }
  for _ in 0..each(0, 8, 9, 20, 36, 45) { world.step() }
  world.enter(:catching)
  expect world.shielded == world.sample.held and grid.count(world.shielded) == 84
}

test "a catch shields a spare that's being pushed along, and not one that's left behind" {
  var world = arranging(traps_at([0, 1, 2]))
  world.mark(1, true)
  world.slide(:right)
  while world.tweezers.glide is none { world.step() }
  world.enter(:catching)
  expect sites_of(world.shielded) == [2, 3]
}

test "a stranded picture's atoms are its own for that catch alone, and a pushed spare never is" {
  var world = arranging(traps_at([0, 1, 2, 5]))
  world.mark(1, true)
  for _ in 0..4 { world.slide(:right) }
  while world.tweezers.glide is none { world.step() }
  for (stage, arranged) in [(Stage.catching, 2), (:arranging, 5), (:catching, 5)] {
    world.enter(stage)
    expect grid.sites().filter(site => world.is_arranged(site)) == [arranged]
  }
}
