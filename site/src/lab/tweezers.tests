import random
import ./loading { holding, random_pattern }

// Runs one beat, in which no two tweezers may touch the same trap.
fn beat(edit tweezers: Tweezers, edit sample: Sample, wanted: Pattern) {
  var sparks = List<Spark>(), touched = List<Site>()
  for _ in 0..ticks_per_beat { tweezers.step(edit sample, wanted, :slow, edit sparks) }
  for job in tweezers.jobs {
    from = job.came_from else continue
    expect not touched.has(from) and not touched.has(job.route[0])
    touched.extend([from, job.route[0]])
  }
}

// Runs until the tweezers rest, when as much of the picture must be filled as there are atoms for.
fn finish(edit tweezers: Tweezers, edit sample: Sample, wanted: Pattern) {
  beat(edit tweezers, edit sample, wanted)
  while not tweezers.jobs.is_empty() { beat(edit tweezers, edit sample, wanted) }
  filled = grid.sites().count(site => wanted[site] and sample.held[site])
  expect filled == min(sample.total, grid.count(wanted))
}

test "tweezers that work at once never meet, and fill a picture that's changed under them" (
  seed: Int,
) {
  set_time_limit(3m)
  var rng = random.new(seed), tweezers = Tweezers()
  var sample = holding(random_pattern(edit rng))
  abandoned = random_pattern(edit rng)
  for _ in 0..rng.below(30) { beat(edit tweezers, edit sample, abandoned) }

  finish(edit tweezers, edit sample, random_pattern(edit rng))
}

test "five moves that have nothing in common are made together" {
  var sample = holding(grid.sites().map(site => grid.row(site) == 0)), tweezers = Tweezers()
  wanted: Pattern = grid.sites().map(site => grid.row(site) == 1)
  for _ in 0..2 { beat(edit tweezers, edit sample, wanted) }
  expect grid.count(sample.held[grid.side..]) == 5
}

test "a picture that's changed and changed back during a move is still finished" {
  var sample = holding(grid.sites().map(site => grid.row(site) == 0)), tweezers = Tweezers()
  wanted: Pattern = grid.sites().map(site => grid.row(site) == 9)
  beat(edit tweezers, edit sample, wanted)
  beat(edit tweezers, edit sample, grid.blank())
  finish(edit tweezers, edit sample, wanted)
}

type Choice = first | second | third
type Choices = List<Choice> where it.size <= 12

test "the last picture is filled, however the visitor wavers between three" (
  seed: Int,
  choices: Choices,
) {
  set_time_limit(3m)
  var rng = random.new(seed), tweezers = Tweezers()
  var sample = holding(random_pattern(edit rng))
  pictures = List.filled_by(3, _ => random_pattern(edit rng))
  for choice in choices { beat(edit tweezers, edit sample, pictures[Int(choice)]) }
  finish(edit tweezers, edit sample, pictures[0])
}

// Returns the traps that end up full, and the steps that it took. The speeds take turns.
fn arrange(held: Pattern, wanted: Pattern, speeds: [Speed]) -> (Pattern, Int) {
  var sample = holding(held), tweezers = Tweezers(), sparks = List<Spark>(), steps = 0
  while tweezers.planned_for is none or not tweezers.jobs.is_empty() {
    tweezers.step(edit sample, wanted, speeds[steps % speeds.size], edit sparks)
    steps += 1
  }

  (sample.held, steps)
}

test "the first 200 traps take a third or a ninth of the time, and the same traps end up full" {
  set_time_limit(3m)
  var rng = random.new(1)
  caught: Pattern = List.filled_by(grid.site_count, _ => rng.chance(0.5))
  wanted: Pattern = grid.sites().map(site => site < 200)
  (held, steps) = arrange(caught, wanted, [:slow])
  expect grid.count(caught) > 200 and held[..200].all(is_held => is_held)
  expect arrange(caught, wanted, [:brisk]) == (held, steps / 3)
  expect arrange(caught, wanted, [:fast]) == (held, steps / 9)
  expect arrange(caught, wanted, [:slow, :brisk, :slow, :fast, :brisk]).0 == held
}

type Speeds = List<Speed> where 1 <= it.size <= 12

test "the same traps end up full, however the speed changes in the middle of a hop" (
  seed: Int,
  speeds: Speeds,
) {
  set_time_limit(3m)
  var rng = random.new(seed)
  (caught, wanted) = (random_pattern(edit rng), random_pattern(edit rng))
  expect arrange(caught, wanted, speeds).0 == arrange(caught, wanted, [:slow]).0
}
