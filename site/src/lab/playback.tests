import random
import ../rules/grid { Pattern, Site }
import ./loading { arranging, first_traps, random_pattern }
import ./pictures { Picture }
import ./tweezers { Speed }
import ./world { World }

fn film_of(pictures: [Picture]) -> Film { Film { frames: pictures.map(it => it.pattern()) } }

fn is_finished(world: World) -> Bool {
  world.tweezers.jobs.is_empty() and world.placed() == grid.count(world.wanted)
}

// Runs until the film moves on, and returns the number of steps for which its frame was finished.
fn play_frame(edit world: World, speed: Speed) -> Int {
  current = world.playback?.current
  var steps_finished = 0
  while world.playback?.current == current {
    if is_finished(world) { steps_finished += 1 }
    world.run_film()
    world.step(speed: speed)
  }

  steps_finished
}

type Choice = Int where 0 <= it <= 2
type Choices = List<Choice> where 2 <= it.size <= 5

// Frames often repeat, and there may be no spare atom at all.
test "each frame is held for half a second, in order, round and round" (
  seed: Int,
  choices: Choices,
  speed: Speed,
  spares: Choice,
) {
  set_time_limit(3m)
  var rng = random.new(seed)
  pictures: List<Frame> = List.filled_by(3, k => {
    pattern = random_pattern(edit rng)
    grid.sites().map(site => site == k or (pattern[site] and site % 7 == 0))
  })

  film = Film { frames: choices.map(choice => pictures[choice]) }
  trapped = (film.frames.map(frame => grid.count(frame)).max() else 0) + spares
  var world = arranging(first_traps(trapped))
  expect world.play(film) == 0
  for turn in 0..film.frames.size + 2 {
    expect world.wanted == film.frames[turn % film.frames.size]
    expect play_frame(edit world, speed) == 30
    expect grid.count(world.sample.held) == trapped
  }
}

test "a film that's one atom short asks for the earliest of its largest frames" {
  trapped = each(0, 112, 113)
  var world = arranging(first_traps(trapped))
  shown = world.play(film_of([:whale, :butterfly, :snowflake]))
  if trapped < 113 {
    expect shown == 1 and world.wanted == Picture.butterfly.pattern()
    expect world.playback is none and world.is_film_short
  } else {
    expect shown == 0 and world.wanted == Picture.whale.pattern()
    expect world.playback is not none and not world.is_film_short
  }
}

test "a mark stops the play only if it changes the picture" {
  var world = arranging(first_traps(2))
  _ = world.play(Film { frames: [first_traps(1), first_traps(2)] })
  world.mark(0, true)
  world.mark(5, false)
  world.enter(:arranging)
  expect world.playback is not none
  world.mark(5, true)
  expect world.playback is none and grid.count(world.wanted) == 2
}

test "the spares wait until a largest frame is finished, wherever the film has got to" {
  var world = arranging(first_traps(200))
  _ = world.play(film_of([:whale, :butterfly, :cat, :snowflake]))
  (frames_played, smaller_frames) = each((0, 1), (1, 0), (2, 1), (3, 0))
  for _ in 0..frames_played { _ = play_frame(edit world, :fast) }
  expect world.can_let_spares_go()
  world.let_spares_go()
  for _ in 0..smaller_frames { _ = play_frame(edit world, :fast) }
  while not is_finished(world) {
    world.run_film()
    world.step(speed: :fast)
    expect grid.count(world.sample.held) == 200 and not world.can_let_spares_go()
  }

  for _ in 0..5 {
    expect play_frame(edit world, :fast) == 30
    expect grid.count(world.sample.held) == 113 and not world.can_let_spares_go()
  }
}
