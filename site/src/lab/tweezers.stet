// Movable spots of light, which carry out a plan. They hop in time with each other, and a move may
// start early if its route shares no trap with an unfinished one that was planned before it.
import shading { Vec2 }
import ../rules/grid { Pattern, Site }
import ../rules/move { Move, is_clear_route }
import ../rules/plan { Plan }
import ../rules/sample { Sample }
import ./sparks { Spark }

part proofs/tweezers

const tweezer_count = 5
const steps_per_beat = 9

// What's left of a move. The atom belongs to the first site of `route`, and during this beat it
// glides there from `came_from`. That's none until a tweezer has taken hold of it.
pub data Job { route: List<Site>, came_from: Site? = none } where route.size >= 1

spec fn Job.is_apart_from(self, other: Job) -> Bool {
  every site in @route { not other.route.has(site) }
}

// Which traps would be full if these jobs were finished one after another.
spec fn after(jobs: [Job], held: Pattern) -> [Bool] {
  claim result.size == grid.site_count

  last = jobs.last() else return held
  after(jobs[..jobs.size - 1], held)
    .with_item_at(last.route[0], false)
    .with_item_at(last.route[last.route.size - 1], true)
}

// Each job is clear once the earlier ones are done, and none has started before those that share a
// trap with it.
spec fn are_clear(jobs: [Job], held: Pattern) -> Bool {
  last = jobs.last() else return true
  earlier = jobs[..jobs.size - 1]
  are_clear(earlier, held)
    and is_clear_route(last.route, after(earlier, held))
    and (last.came_from is none or every job in earlier { job.is_apart_from(last) })
}

// `planned_for` is the picture that the jobs will make, if they're a whole plan.
pub type Tweezers {
  pub readonly jobs: List<Job> = [],
  planned_for: Pattern? = none,
  steps_into_beat: Int = 0,
}
  claim 0 <= @steps_into_beat < steps_per_beat
  claim @jobs.count(job => job.came_from is not none) <= tweezer_count

// The plan rests on the traps staying as they are, so make new tweezers if anything else has
// changed them.
pub fn Tweezers.new() -> Tweezers {
  claim result.is_unused()

  Tweezers {}
}

pub spec fn Tweezers.is_unused(self) -> Bool { @jobs.is_empty() and @planned_for is none }

// What the tweezers rely on, and keep true, of the traps that are full.
pub spec fn Tweezers.fit(self, held: Pattern) -> Bool {
  are_clear(@jobs, held) and are_gliding(@jobs, held) and @are_on_course(held) and @are_at_work()
}

spec fn Tweezers.are_on_course(self, held: Pattern) -> Bool {
  if @planned_for is some(picture) { plan.is_best(after(@jobs, held), picture) }
}

spec fn Tweezers.are_at_work(self) -> Bool {
  @jobs.is_empty() or any job in @jobs { job.came_from is not none }
}

spec fn sites_left(jobs: [Job]) -> Int { jobs.sum(job => job.route.size) }

// The jobs are all done within this many steps.
spec fn Tweezers.steps_left(self) -> Int {
  claim result > 0

  (sites_left(@jobs) + 1) * steps_per_beat - @steps_into_beat
}

// While a picture stays the same, the tweezers plan for it just once. Every other step brings the
// end of their jobs nearer, until they rest with the picture filled or every atom in it.
pub spec fn Tweezers.have_advanced(self, before: Tweezers, held: Pattern, wanted: Pattern) -> Bool {
  if before.planned_for != wanted {
    return @planned_for == wanted or @steps_left() < before.steps_left()
  }

  @planned_for == wanted
    and if @jobs.is_empty() {
      plan.is_best(held, wanted)
    } else {
      @steps_left() < before.steps_left()
    }
}

// A tweezer holds its atom still, or has brought it from a trap next door that's now empty. No two
// have come from the same trap.
spec fn are_gliding(jobs: [Job], held: Pattern) -> Bool {
  every k, job in jobs {
    if job.came_from is some(from) and from != job.route[0] {
      grid.distance(from, job.route[0]) == 1
        and not held[from]
        and every i in 0..k { jobs[i].came_from != from }
    }
  }
}

// Two tweezers never touch the same trap in a beat, whether to leave it or to reach it.
pub proof fn tweezers_never_meet(tweezers: Tweezers, held: Pattern, first: Int, second: Int) {
  require tweezers.fit(held), 0 <= first < second < tweezers.jobs.size

  spec (a, b) = (tweezers.jobs[first], tweezers.jobs[second])
  claim if a.came_from is some(a_from) and b.came_from is some(b_from) {
    a_from != b_from and a_from != b.route[0] and a.route[0] != b_from and a.route[0] != b.route[0]
  }

  if a.came_from is not none { a_started_job_is_clear(tweezers.jobs, held, first) }
  if b.came_from is not none { a_started_job_is_clear(tweezers.jobs, held, second) }
}

// Wherever a tweezer is drawn, it has an atom, and is a spacing away from every other full trap.
pub proof fn a_tweezer_passes_no_full_trap(tweezers: Tweezers, held: Pattern, k: Int, other: Site) {
  require tweezers.fit(held), 0 <= k < tweezers.jobs.size

  spec job = tweezers.jobs[k]
  claim if tweezers.place_of(job) is some(at) {
    held[job.route[0]]
      and (other == job.route[0] or not held[other] or grid.spacings_from(other, at) > 0.99)
  }

  if job.came_from is some(from) {
    a_started_job_is_clear(tweezers.jobs, held, k)
    if held[other] and other != job.route[0] {
      grid.a_hop_passes_no_trap(from, job.route[0], tweezers.progress(), other)
    }
  }
}

// Where a job's tweezer is now, if it has one.
pub fn Tweezers.place_of(self, job: Job) -> Vec2? {
  grid.between(try job.came_from, job.route[0], @progress())
}

fn Tweezers.progress(self) -> F32 {
  claim 0 <= result <= 1

  F32(@steps_into_beat) / F32(steps_per_beat)
}

pub fn Tweezers.step(edit self, edit sample: Sample, wanted: Pattern, edit sparks: List<Spark>) {
  proved require @fit(sample.held)
  claim @fit(sample.held) and @have_advanced(old self, sample.held, wanted)
  claim sample.total == old sample.total and identical(sample.flying, old sample.flying)

  // No hop is ever blocked.
  claim never panics

  @steps_into_beat = (@steps_into_beat + 1) % steps_per_beat
  if @steps_into_beat != 0 { return }
  @let_go(proof_only(sample.held), edit sparks)
  if wanted != @planned_for { @replan(sample.held, wanted) }
  @carry(edit sample)
  @take_hold(proof_only(sample.held))
}

fn Tweezers.let_go(edit self, held: ProofOnly<Pattern>, edit sparks: List<Spark>) {
  proved require are_clear(@jobs, held)
  claim are_clear(@jobs, held) and every job in @jobs { job.route.size > 1 }
  claim after(@jobs, held) == after(old @jobs, held)
  claim identical(self, Tweezers { ..old self, jobs: @jobs })
  claim identical(@jobs, old @jobs) or sites_left(@jobs) < sites_left(old @jobs)

  for job in @jobs {
    if job.route is [end] { sparks.push(Spark(end, :placed)) }
  }

  proof finished_jobs_can_go(@jobs, held)
  proof fewer_jobs_leave_less(@jobs, job => job.route.size > 1)
  @jobs.retain(job => job.route.size > 1)
}

// The moves that are under way are finished first, so that no atom is dropped halfway.
fn Tweezers.replan(edit self, held: Pattern, wanted: Pattern) {
  proved require are_clear(@jobs, held) and every job in @jobs { job.route.size > 1 }
  claim are_clear(@jobs, held) and every job in @jobs { job.route.size > 1 }
  claim @are_on_course(held) and @steps_into_beat == old @steps_into_beat
  claim @planned_for == wanted
    or identical(@jobs, old @jobs)
    or sites_left(@jobs) < sites_left(old @jobs)
  claim @planned_for == wanted or not @jobs.is_empty()

  proof waiting_jobs_can_go(@jobs, held)
  proof fewer_jobs_leave_less(@jobs, job => job.came_from is not none)
  @jobs.retain(job => job.came_from is not none)
  @planned_for = none
  if not @jobs.is_empty() { return }
  moves = Plan(held, wanted).moves
  @jobs = moves.map(move => Job { route: move.route })
  proof a_plan_is_clear(moves, @jobs, held)
  @planned_for = wanted
}

fn Tweezers.carry(edit self, edit sample: Sample) {
  proved require are_clear(@jobs, sample.held) and every job in @jobs { job.route.size > 1 }
  claim are_clear(@jobs, sample.held) and are_gliding(@jobs, sample.held)
  claim after(@jobs, sample.held) == after(old @jobs, old sample.held)
  claim @planned_for == old @planned_for
    and @steps_into_beat == old @steps_into_beat
    and @jobs.size == old @jobs.size
  claim sites_left(@jobs)
    == sites_left(old @jobs) - (old @jobs).count(job => job.came_from is not none)
  claim sample.total == old sample.total and identical(sample.flying, old sample.flying)

  for k in 0..@jobs.size {
    invariant @jobs.size == old @jobs.size and are_clear(@jobs, sample.held)
    invariant after(@jobs, sample.held) == after(old @jobs, old sample.held)
    invariant sites_left(@jobs)
      == sites_left(old @jobs) - (old @jobs)[..k].count(job => job.came_from is not none)
    invariant every i in k..@jobs.size { identical(@jobs[i], (old @jobs)[i]) }
    invariant every i in 0..k { has_hopped(@jobs[i], (old @jobs)[i], sample.held) }

    if @jobs[k].came_from is none { continue }
    spec (jobs, held) = (@jobs, sample.held)
    proof a_started_job_is_clear(jobs, held, k)
    proof a_started_job_is_clear(old @jobs, old sample.held, k)
    edit job = @jobs[k]
    from = job.route.remove(0)
    if not sample.hop(from, job.route[0]) { panic("a planned route was blocked") }
    job.came_from = from
    proof a_hop_blocks_nothing(jobs, held, k, @jobs, sample.held)
  }

  proof hopped_jobs_glide(old @jobs, old sample.held, @jobs, sample.held)
}

fn Tweezers.take_hold(edit self, held: ProofOnly<Pattern>) {
  proved require are_clear(@jobs, held) and are_gliding(@jobs, held) and @are_on_course(held)
  claim @fit(held) and sites_left(@jobs) == sites_left(old @jobs)
  claim @planned_for == old @planned_for
    and @steps_into_beat == old @steps_into_beat
    and @jobs.size == old @jobs.size

  var idle = tweezer_count - @jobs.count(job => job.came_from is not none)
  var is_reserved = grid.blank()
  for k, edit job in @jobs {
    invariant idle >= 0
      and idle + @jobs.count(other => other.came_from is not none) == tweezer_count
    invariant if k == 0 {
      every site: Site { not is_reserved[site] }
    } else {
      idle < tweezer_count
    }

    invariant sites_left(@jobs) == sites_left(old @jobs)
    invariant every i in 0..k { may_follow(@jobs[i], old @jobs, i) }
    invariant every i in 0..k {
      every site in (old @jobs)[i].route { is_reserved[site] }
    }

    if job.came_from is none and idle > 0 and not job.route.any(site => is_reserved[site]) {
      job.came_from = job.route[0]
      idle -= 1
    }

    for site in job.route { is_reserved[site] = true }
  }

  proof starting_blocks_nothing(old @jobs, @jobs, held)
  proof started_jobs_glide(old @jobs, @jobs, held)
}
