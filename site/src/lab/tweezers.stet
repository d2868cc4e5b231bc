// Movable spots of light, which carry out a plan. They hop in time with each other, and a move may
// start early if its route shares no trap with an unfinished one that was planned before it. A
// finished picture that's slid needs no plan, and glides whole in one beat.
import shading { Vec2 }
import ../rules/arrow { Arrow }
import ../rules/glide { Glide }
import ../rules/grid { Pattern, Site }
import ../rules/move { Move, is_clear_route }
import ../rules/plan { Plan }
import ../rules/sample { Sample }
import ../rules/slide
import ./sparks { Spark }

part spec/tweezers
part proofs/tweezers

const tweezer_count = 5
const ticks_per_beat = 9

// Speed only changes how soon the next beat comes, and a step never has more than one.
pub table Speed | ticks_per_step: Int {
  slow          | 1
  brisk         | 3
  fast          | 9
}

// What's left of a move. The atom belongs to the first site of `route`, and during this beat it
// hops there from `came_from`. That's none until a tweezer has taken hold of it.
pub data Job { route: List<Site>, came_from: Site? = none } where route.size >= 1

// A slide whose glide hasn't begun. `picture` is where it starts from.
pub data Slide { picture: Pattern, arrow: Arrow }

// `planned_for` is the picture that the jobs will make, if they're a whole plan. `glide` is under
// way in this beat, and `slides` each wait for a beat of their own.
pub type Tweezers {
  pub readonly jobs: List<Job> = [],
  pub readonly glide: Glide? = none,
  pub readonly slides: List<Slide> = [],
  planned_for: Pattern? = none,
  ticks_into_beat: Int = 0,
}
  claim 0 <= @ticks_into_beat < ticks_per_beat
  claim @jobs.count(job => job.came_from is not none) <= tweezer_count

// The plan rests on the traps staying as they are, so make new tweezers if anything else has
// changed them.
pub fn Tweezers.new() -> Tweezers {
  claim result.is_unused()

  Tweezers {}
}

// Where a job's tweezer is now, if it has one.
pub fn Tweezers.place_of(self, job: Job) -> Vec2? {
  grid.between(try job.came_from, job.route[0], @progress())
}

// Where the atom that belongs to this site is now, if it's gliding.
pub fn Tweezers.place_in_glide(self, site: Site) -> Vec2? {
  moving = try @glide
  if not moving.atoms[site] { return none }
  grid.between(try moving.arrow.behind(site), site, @progress())
}

// A slid picture's atoms are gliding, or are about to.
pub fn Tweezers.have_glides_left(self) -> Bool { @glide is not none or not @slides.is_empty() }

// The picture will glide if it's finished, or will be once the earlier slides have been made.
pub fn Tweezers.add_slide(edit self, picture: Pattern, arrow: Arrow, held: Pattern) {
  proved require @fit(held) and slide.is_allowed(picture, arrow)
  claim @fit(held) and @have_queued(old self, picture, arrow, held)

  full = if @slides.last() is some(last) { slide.slid(last.picture, last.arrow) } else { held }
  if grid.sites().any(site => picture[site] and not full[site]) { return }
  @slides.push(Slide { picture, arrow })
  @planned_for = none
}

fn Tweezers.progress(self) -> F32 {
  claim 0 <= result <= 1

  F32(@ticks_into_beat) / F32(ticks_per_beat)
}

pub fn Tweezers.step(
  edit self,
  edit sample: Sample,
  wanted: Pattern,
  speed: Speed,
  edit sparks: List<Spark>,
) {
  proved require @fit(sample.held)
  claim @fit(sample.held) and @have_advanced(old self, sample.held, wanted)
  claim sample.total == old sample.total and identical(sample.flying, old sample.flying)

  claim @account_for(old sample.held, sample.held) and @have_followed_slides(old self, speed)

  // So no hop is ever blocked.
  claim never panics
  claim terminates

  @ticks_into_beat = min(@ticks_into_beat + speed.ticks_per_step, ticks_per_beat) % ticks_per_beat
  if @ticks_into_beat != 0 { return }
  @let_go(proof_only(sample.held), edit sparks)
  @glide = none
  if not @slides.is_empty() { return @start_glide(edit sample) }
  if wanted != @planned_for { @replan(sample.held, wanted) }
  @carry(edit sample)
  @take_hold(proof_only(sample.held))
}

fn Tweezers.let_go(edit self, held: ProofOnly<Pattern>, edit sparks: List<Spark>) {
  proved require are_clear(@jobs, held)
  claim are_clear(@jobs, held) and every job in @jobs { job.route.size > 1 }
  claim after(@jobs, held) == after(old @jobs, held)
  claim identical(@jobs, old @jobs) or sites_left(@jobs) < sites_left(old @jobs)

  for job in @jobs {
    if job.route is [end] { sparks.push(Spark(end, :placed)) }
  }

  proof finished_jobs_can_go(@jobs, held)
  proof fewer_jobs_leave_less(@jobs, job => job.route.size > 1)
  @jobs.retain(job => job.route.size > 1)
}

// The picture needs none of the moves that are left, so their atoms stay in the traps that they've
// reached.
fn Tweezers.start_glide(edit self, edit sample: Sample) {
  proved require not @slides.is_empty() and @are_ready_to_glide(sample.held)
  claim @fit(sample.held)

  next = @slides.remove(0)
  @jobs = []
  @glide = glide.start(edit sample, next.picture, next.arrow)
}

// The moves that are under way are finished first, so that no atom is dropped halfway.
fn Tweezers.replan(edit self, held: Pattern, wanted: Pattern) {
  proved require are_clear(@jobs, held) and every job in @jobs { job.route.size > 1 }
  claim are_clear(@jobs, held) and every job in @jobs { job.route.size > 1 }
  claim @are_on_course(held)
  claim @planned_for == wanted
    or identical(@jobs, old @jobs)
    or sites_left(@jobs) < sites_left(old @jobs)
  claim @planned_for == wanted or not @jobs.is_empty()

  proof waiting_jobs_can_go(@jobs, held)
  proof fewer_jobs_leave_less(@jobs, job => job.came_from is not none)
  @jobs.retain(job => job.came_from is not none)
  @planned_for = none
  if not @jobs.is_empty() { return }
  moves = Plan(held, wanted).moves
  @jobs = moves.map(move => Job { route: move.route })
  proof a_plan_is_clear(moves, @jobs, held)
  @planned_for = wanted
}

fn Tweezers.carry(edit self, edit sample: Sample) {
  proved require are_clear(@jobs, sample.held) and every job in @jobs { job.route.size > 1 }
  claim are_clear(@jobs, sample.held) and are_hopping(@jobs, sample.held)
  claim after(@jobs, sample.held) == after(old @jobs, old sample.held)
  claim @jobs.size == old @jobs.size and are_only_moved_by(@jobs, old sample.held, sample.held)
  claim sites_left(@jobs)
    == sites_left(old @jobs) - (old @jobs).count(job => job.came_from is not none)
  claim sample.total == old sample.total and identical(sample.flying, old sample.flying)

  for k in 0..@jobs.size {
    // Each hop leaves every job clear, and leaves the earlier hops as they were.
    invariant are_clear(@jobs, sample.held)
      and every i in 0..k { has_hopped(@jobs[i], (old @jobs)[i], sample.held) }
    invariant every site: Site {
      sample.held[site] == (old sample.held)[site] or any i in 0..k { @jobs[i].touches(site) }
    }

    if @jobs[k].came_from is none { continue }
    spec (jobs, held) = (@jobs, sample.held)
    proof a_started_job_is_clear(jobs, held, k)
    proof a_started_job_is_clear(old @jobs, old sample.held, k)
    edit job = @jobs[k]
    from = job.route.remove(0)
    if not sample.hop(from, job.route[0]) { panic("a planned route was blocked") }
    job.came_from = from
    proof a_hop_blocks_nothing(jobs, held, k, @jobs, sample.held)
  }

  proof carried_jobs_are_hopping(old @jobs, old sample.held, @jobs, sample.held)
}

fn Tweezers.take_hold(edit self, held: ProofOnly<Pattern>) {
  proved require are_clear(@jobs, held) and are_hopping(@jobs, held) and @are_on_course(held)
  proved require not @have_glides_left()
  claim @fit(held) and sites_left(@jobs) == sites_left(old @jobs)
  claim @jobs.size == old @jobs.size and every k, job in @jobs { may_follow(job, old @jobs, k) }

  var idle = tweezer_count - @jobs.count(job => job.came_from is not none)
  var is_reserved = grid.blank()
  for k, edit job in @jobs {
    invariant idle >= 0
      and idle + @jobs.count(other => other.came_from is not none) == tweezer_count
    invariant if k == 0 {
      every site: Site { not is_reserved[site] }
    } else {
      idle < tweezer_count
    }

    // A job is only started if it shares no trap with an earlier one.
    invariant every i in 0..k { may_follow(@jobs[i], old @jobs, i) }
    invariant every i in 0..k {
      every site in (old @jobs)[i].route { is_reserved[site] }
    }

    if job.came_from is none and idle > 0 and not job.route.any(site => is_reserved[site]) {
      job.came_from = job.route[0]
      idle -= 1
    }

    for site in job.route { is_reserved[site] = true }
  }

  proof starting_blocks_nothing(old @jobs, @jobs, held)
  proof started_jobs_are_hopping(old @jobs, @jobs, held)
}
