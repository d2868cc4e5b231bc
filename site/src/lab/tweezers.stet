// Movable spots of light, which carry out a plan. They hop in time with each other, and a move may
// start early if its route shares no trap with an unfinished one that was planned before it.
import shading { Vec2 }
import ../rules/grid { Pattern, Site }
import ../rules/plan { Plan }
import ../rules/sample { Sample }
import ./sparks { Spark }

const tweezer_count = 5
const steps_per_beat = 9

// What's left of a move. The atom belongs to the first site of `route`, and during this beat it
// glides there from `came_from`. That's none until a tweezer has taken hold of it.
pub data Job { route: List<Site>, came_from: Site? = none }

// `planned_for` is the picture that the jobs will make, if they're a whole plan.
pub type Tweezers {
  pub readonly jobs: List<Job> = [],
  planned_for: Pattern? = none,
  steps_into_beat: Int = 0,
}

// The plan rests on the traps staying as they are, so make new tweezers if anything else has
// changed them.
pub fn Tweezers.new() -> Tweezers { Tweezers {} }

// Where a job's tweezer is now, if it has one.
pub fn Tweezers.place_of(self, job: Job) -> Vec2? {
  progress = F32(@steps_into_beat) / F32(steps_per_beat)
  grid.between(try job.came_from, job.route[0], progress)
}

pub fn Tweezers.step(edit self, edit sample: Sample, wanted: Pattern, edit sparks: List<Spark>) {
  @steps_into_beat = (@steps_into_beat + 1) % steps_per_beat
  if @steps_into_beat != 0 { return }
  @let_go(edit sparks)
  if wanted != @planned_for { @replan(sample.held, wanted) }
  @carry(edit sample)
  @take_hold()
}

fn Tweezers.let_go(edit self, edit sparks: List<Spark>) {
  for job in @jobs {
    if job.route is [end] { sparks.push(Spark(end, :placed)) }
  }

  @jobs.retain(job => job.route.size > 1)
}

// The moves that are under way are finished first, so that no atom is dropped halfway.
fn Tweezers.replan(edit self, held: Pattern, wanted: Pattern) {
  @jobs.retain(job => job.came_from is not none)
  @planned_for = none
  if not @jobs.is_empty() { return }
  @jobs = Plan(held, wanted).moves.map(move => Job { route: move.route })
  @planned_for = wanted
}

fn Tweezers.carry(edit self, edit sample: Sample) {
  for edit job in @jobs {
    if job.came_from is none { continue }
    from = job.route.remove(0)
    if not sample.hop(from, job.route[0]) { panic("a planned route was blocked") }
    job.came_from = from
  }
}

fn Tweezers.take_hold(edit self) {
  var idle = tweezer_count - @jobs.count(job => job.came_from is not none)
  var is_reserved = grid.blank()
  for edit job in @jobs {
    if job.came_from is none and idle > 0 and not job.route.any(site => is_reserved[site]) {
      job.came_from = job.route[0]
      idle -= 1
    }

    for site in job.route { is_reserved[site] = true }
  }
}
