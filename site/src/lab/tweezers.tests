import random
import ./loading { holding, random_pattern }

// Runs one beat, in which no two tweezers may touch the same trap.
fn beat(edit tweezers: Tweezers, edit sample: Sample, wanted: Pattern) {
  var sparks = List<Spark>(), touched = List<Site>()
  for _ in 0..steps_per_beat { tweezers.step(edit sample, wanted, edit sparks) }
  for job in tweezers.jobs {
    from = job.came_from else continue
    expect not touched.has(from) and not touched.has(job.route[0])
    touched.extend([from, job.route[0]])
  }
}

// Runs until the tweezers rest, when as much of the picture must be filled as there are atoms for.
fn finish(edit tweezers: Tweezers, edit sample: Sample, wanted: Pattern) {
  beat(edit tweezers, edit sample, wanted)
  while not tweezers.jobs.is_empty() { beat(edit tweezers, edit sample, wanted) }
  filled = grid.sites().count(site => wanted[site] and sample.held[site])
  expect filled == min(sample.total, grid.count(wanted))
}

test "tweezers that work at once never meet, and fill a picture that's changed under them" (
  seed: Int,
) {
  set_time_limit(3m)
  var rng = random.new(seed), tweezers = Tweezers()
  var sample = holding(random_pattern(edit rng))
  abandoned = random_pattern(edit rng)
  for _ in 0..rng.below(30) { beat(edit tweezers, edit sample, abandoned) }

  finish(edit tweezers, edit sample, random_pattern(edit rng))
}

test "five moves that have nothing in common are made together" {
  var sample = holding(grid.sites().map(site => grid.row(site) == 0)), tweezers = Tweezers()
  wanted: Pattern = grid.sites().map(site => grid.row(site) == 1)
  for _ in 0..2 { beat(edit tweezers, edit sample, wanted) }
  expect grid.count(sample.held[grid.side..]) == 5
}

test "a picture that's changed and changed back during a move is still finished" {
  var sample = holding(grid.sites().map(site => grid.row(site) == 0)), tweezers = Tweezers()
  wanted: Pattern = grid.sites().map(site => grid.row(site) == 9)
  beat(edit tweezers, edit sample, wanted)
  beat(edit tweezers, edit sample, grid.blank())
  finish(edit tweezers, edit sample, wanted)
}

type Choice = first | second | third
type Choices = List<Choice> where it.size <= 12

test "the last picture is filled, however the visitor wavers between three" (
  seed: Int,
  choices: Choices,
) {
  set_time_limit(3m)
  var rng = random.new(seed), tweezers = Tweezers()
  var sample = holding(random_pattern(edit rng))
  pictures = List.filled_by(3, _ => random_pattern(edit rng))
  for choice in choices { beat(edit tweezers, edit sample, pictures[Int(choice)]) }
  finish(edit tweezers, edit sample, pictures[0])
}
