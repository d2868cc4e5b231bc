// Why the tweezers' moves never block each other. Each lemma goes through the jobs from the last.
part of tweezers

proof fn a_plan_is_clear(moves: [Move], jobs: [Job], held: Pattern) {
  require plan.are_clear(moves, held), jobs.size == moves.size
  require every i, job in jobs { job.route == moves[i].route and job.came_from is none }
  claim are_clear(jobs, held) and after(jobs, held) == plan.after(moves, held)

  if jobs.size > 0 {
    a_plan_is_clear(moves[..moves.size - 1], jobs[..jobs.size - 1], held)
  }
}

proof fn untouched_traps_stay(jobs: [Job], held: Pattern, other: Job) {
  require every job in jobs { job.is_apart_from(other) }
  claim every site in other.route { after(jobs, held)[site] == held[site] }

  if jobs.size > 0 { untouched_traps_stay(jobs[..jobs.size - 1], held, other) }
}

proof fn a_started_job_is_clear(jobs: [Job], held: Pattern, k: Int) {
  require are_clear(jobs, held), 0 <= k < jobs.size, jobs[k].came_from is not none
  claim is_clear_route(jobs[k].route, held)
  claim every i in 0..k { jobs[i].is_apart_from(jobs[k]) }

  spec earlier = jobs[..jobs.size - 1]
  if k < earlier.size {
    a_started_job_is_clear(earlier, held, k)
  } else {
    untouched_traps_stay(earlier, held, jobs[k])
  }
}

proof fn finished_jobs_can_go(jobs: [Job], held: Pattern) {
  require are_clear(jobs, held)

  spec kept = jobs.filter(job => job.route.size > 1)
  claim are_clear(kept, held) and after(kept, held) == after(jobs, held)

  if jobs.last() is some(last) {
    spec earlier = jobs[..jobs.size - 1]
    finished_jobs_can_go(earlier, held)
    prove identical(jobs, earlier + [last])
    filter_join(earlier, [last], job => job.route.size > 1)
    if last.route.size > 1 {
      prove identical(kept[..kept.size - 1], earlier.filter(job => job.route.size > 1))
    }
  }
}

proof fn waiting_jobs_can_go(jobs: [Job], held: Pattern) {
  require are_clear(jobs, held)

  spec kept = jobs.filter(job => job.came_from is not none)
  claim are_clear(kept, held)

  if jobs.last() is some(last) {
    spec earlier = jobs[..jobs.size - 1]
    waiting_jobs_can_go(earlier, held)
    prove identical(jobs, earlier + [last])
    filter_join(earlier, [last], job => job.came_from is not none)
    if last.came_from is not none {
      prove identical(kept[..kept.size - 1], earlier.filter(job => job.came_from is not none))
      untouched_traps_stay(earlier, held, last)
      untouched_traps_stay(kept[..kept.size - 1], held, last)
    }
  }
}

// The traps are the same, but that the atom at `from` is now at `to`.
spec fn is_hop(held: [Bool], now_held: [Bool], from: Site, to: Site) -> Bool {
  held.size == grid.site_count and now_held.size == grid.site_count and every site: Site {
    now_held[site] == (site == to or (site != from and held[site]))
  }
}

proof fn a_hop_elsewhere(jobs: [Job], held: Pattern, now_held: Pattern, from: Site, to: Site) {
  require are_clear(jobs, held), is_hop(held, now_held, from, to)
  require every job in jobs { not job.route.has(from) and not job.route.has(to) }
  claim are_clear(jobs, now_held) and is_hop(after(jobs, held), after(jobs, now_held), from, to)

  if jobs.size > 0 {
    a_hop_elsewhere(jobs[..jobs.size - 1], held, now_held, from, to)
  }
}

proof fn a_hop_blocks_nothing(jobs: [Job], held: Pattern, k: Int, now: [Job], now_held: Pattern) {
  require are_clear(jobs, held), 0 <= k < jobs.size, now.size == jobs.size
  require jobs[k].came_from is not none, jobs[k].route.size > 1, now[k].route == jobs[k].route[1..]
  require every i, job in jobs { i == k or identical(now[i], job) }
  require is_hop(held, now_held, jobs[k].route[0], jobs[k].route[1])
  claim are_clear(now, now_held) and after(now, now_held) == after(jobs, held)

  spec last = jobs.size - 1
  if k < last {
    a_hop_blocks_nothing(jobs[..last], held, k, now[..last], now_held)
  } else {
    prove identical(now[..last], jobs[..last])
    a_hop_elsewhere(jobs[..last], held, now_held, jobs[k].route[0], jobs[k].route[1])
  }
}

// `job` is `jobs[k]`, though a tweezer may have taken hold of it if no earlier job is in its way.
spec fn may_follow(job: Job, jobs: [Job], k: Int) -> Bool {
  0 <= k < jobs.size
    and job.route == jobs[k].route
    and (job.came_from == jobs[k].came_from
      or (jobs[k].came_from is none
        and job.came_from == job.route[0]
        and every i in 0..k { jobs[i].is_apart_from(job) }))
}

proof fn starting_blocks_nothing(jobs: [Job], now: [Job], held: Pattern) {
  require are_clear(jobs, held), now.size == jobs.size
  require every k, job in now { may_follow(job, jobs, k) }
  claim are_clear(now, held) and after(now, held) == after(jobs, held)

  if jobs.size > 0 {
    starting_blocks_nothing(jobs[..jobs.size - 1], now[..now.size - 1], held)
  }
}

// A job that had started has gone one trap further, and the trap that it left is still empty.
spec fn has_hopped(job: Job, before: Job, held: Pattern) -> Bool {
  if before.came_from is none { return identical(job, before) }
  job.came_from == before.route[0] and job.route == before.route[1..] and not held[before.route[0]]
}

proof fn carried_jobs_are_hopping(jobs: [Job], held: Pattern, now: [Job], now_held: Pattern) {
  require are_clear(jobs, held), now.size == jobs.size
  require every k, job in now { has_hopped(job, jobs[k], now_held) }
  claim are_hopping(now, now_held)

  prove every k, job in jobs {
    if job.came_from is not none {
      is_clear_route(job.route, held) and every i in 0..k { jobs[i].route[0] != job.route[0] }
    }
  } by {
    a_started_job_is_clear(jobs, held, k)
  }
}

proof fn started_jobs_are_hopping(jobs: [Job], now: [Job], held: Pattern) {
  require are_hopping(jobs, held), are_clear(now, held), now.size == jobs.size
  require every k, job in now { may_follow(job, jobs, k) }
  claim are_hopping(now, held)

  prove every k, job in now {
    if job.came_from is not none { held[job.route[0]] }
  } by {
    a_started_job_is_clear(now, held, k)
  }
}

proof fn fewer_jobs_leave_less(jobs: [Job], is_kept: fn(Job) -> Bool) {
  claim identical(jobs.filter(is_kept), jobs) or sites_left(jobs.filter(is_kept)) < sites_left(jobs)

  if jobs.last() is some(last) {
    spec earlier = jobs[..jobs.size - 1]
    fewer_jobs_leave_less(earlier, is_kept)
  }
}
