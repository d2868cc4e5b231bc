// What the tweezers promise. The world keeps `fit` true at all times.
part of tweezers

pub spec fn Tweezers.is_unused(self) -> Bool {
  @jobs.is_empty() and @planned_for is none and not @have_glides_left()
}

// What the tweezers rely on, and keep true, of the traps that are full.
pub spec fn Tweezers.fit(self, held: Pattern) -> Bool {
  are_clear(@jobs, held)
    and are_hopping(@jobs, held)
    and @are_on_course(held)
    and @are_at_work()
    and @are_ready_to_glide(held)
}

// No move is made during a glide, and each waiting slide will find its picture finished.
spec fn Tweezers.are_ready_to_glide(self, held: Pattern) -> Bool {
  (@planned_for is none or not @have_glides_left())
    and (if @glide is some(moving) { moving.fits(held) and @jobs.is_empty() })
    and every k, next in @slides {
      slide.is_allowed(next.picture, next.arrow) and every site: Site {
        if next.picture[site] { @will_hold(site, k, held) }
      }
    }
}

// The trap is sure to be full once so many of the waiting slides have been made.
pub spec fn Tweezers.will_hold(self, site: Site, made: Int, held: Pattern) -> Bool {
  if not (0 < made <= @slides.size) { return held[site] }
  slide.slid(@slides[made - 1].picture, @slides[made - 1].arrow)[site]
}

// A picture that's finished, or will be, has joined the end of the queue. Any other changes
// nothing.
pub spec fn Tweezers.have_queued(
  self,
  before: Tweezers,
  picture: Pattern,
  arrow: Arrow,
  held: Pattern,
) -> Bool {
  if every site: Site {
    if picture[site] { before.will_hold(site, before.slides.size, held) }
  } {
    identical(self, Tweezers { ..before, slides: @slides, planned_for: none })
      and @slides == before.slides + [Slide { picture, arrow }]
  } else {
    identical(self, before)
  }
}

// A glide lasts for just one beat, and each beat begins the glide of the slide that has waited
// longest. So none is skipped.
pub spec fn Tweezers.have_followed_slides(self, before: Tweezers, speed: Speed) -> Bool {
  if before.ticks_into_beat + speed.ticks_per_step < ticks_per_beat {
    return identical(@glide, before.glide) and identical(@slides, before.slides)
  }

  next = before.slides.first() else return not @have_glides_left()
  @slides == before.slides[1..]
    and @glide is some(moving)
    and moving.arrow == next.arrow
    and moving.picture == slide.slid(next.picture, next.arrow)
}

spec fn Job.is_apart_from(self, other: Job) -> Bool {
  every site in @route { not other.route.has(site) }
}

// Which traps would be full if these jobs were finished one after another.
spec fn after(jobs: [Job], held: Pattern) -> [Bool] {
  claim result.size == grid.site_count

  last = jobs.last() else return held
  after(jobs[..jobs.size - 1], held)
    .with_item_at(last.route[0], false)
    .with_item_at(last.route[last.route.size - 1], true)
}

// Each job is clear once the earlier ones are done, and none has started before those that share a
// trap with it.
spec fn are_clear(jobs: [Job], held: Pattern) -> Bool {
  last = jobs.last() else return true
  earlier = jobs[..jobs.size - 1]
  are_clear(earlier, held)
    and is_clear_route(last.route, after(earlier, held))
    and (last.came_from is none or every job in earlier { job.is_apart_from(last) })
}

// A tweezer holds its atom still, or has brought it from a trap next door that's now empty. No two
// have come from the same trap.
spec fn are_hopping(jobs: [Job], held: Pattern) -> Bool {
  every k, job in jobs {
    if job.came_from is some(from) and from != job.route[0] {
      grid.distance(from, job.route[0]) == 1
        and not held[from]
        and every i in 0..k { jobs[i].came_from != from }
    }
  }
}

// In this beat, the job's tweezer is leaving the site or is at it.
spec fn Job.touches(self, site: Site) -> Bool {
  @came_from is some(from) and (site == from or site == @route[0])
}

// No atom leaves a trap or reaches one without a tweezer or a glide.
pub spec fn Tweezers.account_for(self, before: Pattern, held: Pattern) -> Bool {
  are_only_moved_by(@jobs, before, held)
    or (@glide is some(moving) and moving.has_moved(before, held))
}

spec fn are_only_moved_by(jobs: [Job], before: Pattern, held: Pattern) -> Bool {
  every site: Site {
    held[site] == before[site] or any job in jobs { job.touches(site) }
  }
}

spec fn Tweezers.are_on_course(self, held: Pattern) -> Bool {
  if @planned_for is some(picture) { plan.is_best(after(@jobs, held), picture) }
}

spec fn Tweezers.are_at_work(self) -> Bool {
  @jobs.is_empty() or any job in @jobs { job.came_from is not none }
}

// Two tweezers never touch the same trap in a beat, whether to leave it or to reach it.
pub proof fn tweezers_never_meet(tweezers: Tweezers, held: Pattern, first: Int, second: Int) {
  require tweezers.fit(held), 0 <= first < second < tweezers.jobs.size

  spec (a, b) = (tweezers.jobs[first], tweezers.jobs[second])
  claim if a.came_from is some(a_from) and b.came_from is some(b_from) {
    a_from != b_from and a_from != b.route[0] and a.route[0] != b_from and a.route[0] != b.route[0]
  }

  if a.came_from is not none { a_started_job_is_clear(tweezers.jobs, held, first) }
  if b.came_from is not none { a_started_job_is_clear(tweezers.jobs, held, second) }
}

// Wherever a tweezer is drawn, it has an atom, and is a spacing away from every other full trap.
pub proof fn a_tweezer_passes_no_full_trap(tweezers: Tweezers, held: Pattern, k: Int, other: Site) {
  require tweezers.fit(held), 0 <= k < tweezers.jobs.size

  spec job = tweezers.jobs[k]
  claim if tweezers.place_of(job) is some(at) {
    held[job.route[0]]
      and (other == job.route[0] or not held[other] or grid.spacings_from(other, at) > 0.99)
  }

  if job.came_from is some(from) {
    a_started_job_is_clear(tweezers.jobs, held, k)
    if held[other] and other != job.route[0] {
      grid.a_hop_passes_no_trap(from, job.route[0], tweezers.progress(), other)
    }
  }
}

// Wherever a gliding atom is drawn, it's a spacing away from every other, whether that glides or
// not.
pub proof fn a_gliding_atom_meets_no_other(
  tweezers: Tweezers,
  held: Pattern,
  site: Site,
  other: Site,
) {
  require tweezers.fit(held), held[other], other != site
  claim if tweezers.place_in_glide(site) is some(at) {
    ((tweezers.place_in_glide(other) else grid.place(other)) - at).length() / grid.spacing > 0.99
  }

  if tweezers.glide is some(moving)
      and moving.atoms[site]
      and moving.arrow.behind(site) is some(from) {
    if moving.atoms[other] and moving.arrow.behind(other) is some(other_from) {
      grid.hops_in_step_stay_apart(from, site, other_from, other, tweezers.progress())
    } else {
      grid.a_hop_passes_no_trap(from, site, tweezers.progress(), other)
    }
  }
}

spec fn sites_left(jobs: [Job]) -> Int { jobs.sum(job => job.route.size) }

// The jobs are all done, and the slides all begun, within this many steps.
spec fn Tweezers.steps_left(self) -> Int {
  claim result > 0

  (sites_left(@jobs) + @slides.size + 1) * ticks_per_beat - @ticks_into_beat
}

// While a picture stays the same, the tweezers plan for it just once. Every other step brings the
// end of their jobs nearer, until they rest with the picture filled or every atom in it.
pub spec fn Tweezers.have_advanced(self, before: Tweezers, held: Pattern, wanted: Pattern) -> Bool {
  if before.planned_for != wanted {
    return @planned_for == wanted or @steps_left() < before.steps_left()
  }

  @planned_for == wanted
    and if @jobs.is_empty() {
      plan.is_best(held, wanted)
    } else {
      @steps_left() < before.steps_left()
    }
}

// The tweezers, and the traps that are full, after one step. Only the proof below uses this, since
// a claim can't call a method that edits.
fn stepped(
  tweezers: Tweezers,
  sample: Sample,
  wanted: Pattern,
  speed: Speed,
) -> (Tweezers, Pattern) {
  proved require tweezers.fit(sample.held)

  var now = tweezers, moved = sample, sparks = List<Spark>()
  now.step(edit moved, wanted, speed, edit sparks)
  (now, moved.held)
}

// A step only counts ticks, or else it makes the beat that's due, just as it would at 1×.
pub proof fn speed_only_hurries_the_beat(
  tweezers: Tweezers,
  sample: Sample,
  wanted: Pattern,
  speed: Speed,
) {
  require tweezers.fit(sample.held)

  spec ticks = tweezers.ticks_into_beat + speed.ticks_per_step
  claim identical(
    stepped(tweezers, sample, wanted, speed),
    if ticks < ticks_per_beat {
      (Tweezers { ..tweezers, ticks_into_beat: ticks }, sample.held)
    } else {
      stepped(Tweezers { ..tweezers, ticks_into_beat: ticks_per_beat - 1 }, sample, wanted, :slow)
    },
  )
}
