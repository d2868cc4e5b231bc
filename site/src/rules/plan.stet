// Plans the moves that fill a picture from the spare atoms.
import ./grid { Pattern, Site }
import ./move { Move }

// Which traps are full once these moves have been made, in order.
pub spec fn after(moves: [Move], held: Pattern) -> [Bool] {
  claim result.size == grid.site_count

  last = moves.last() else return held
  after(moves[..moves.size - 1], held)
    .with_item_at(last.from(), false)
    .with_item_at(last.to(), true)
}

// Each move is clear of the atoms as the earlier moves have left them.
pub spec fn are_clear(moves: [Move], held: Pattern) -> Bool {
  last = moves.last() else return true
  earlier = moves[..moves.size - 1]
  are_clear(earlier, held) and last.is_clear(after(earlier, held))
}

pub type Plan {
  pub readonly start: Pattern,
  pub readonly moves: List<Move>,
  pub readonly outcome: Pattern,
}
  // A planned move never passes through an occupied trap.
  claim are_clear(@moves, @start)
  claim @outcome == after(@moves, @start)

pub fn Plan.new(held: Pattern, wanted: Pattern) -> Plan {
  claim terminates
  claim result.start == held

  claim is_best(result.outcome, wanted)
  claim grid.count(result.outcome) == grid.count(held)

  // No part of the picture that was filled ends up empty.
  claim every site: Site {
    if wanted[site] and held[site] { result.outcome[site] }
  }

  var plan = Plan { start: held, moves: [], outcome: held }

  // Working from the middle outward keeps finished parts out of the way of later moves.
  order = grid.sites().sorted_by(site => grid.distance(site, grid.middle))
  for done, hole in order {
    invariant every site in order[..done] {
      if wanted[site] { plan.outcome[site] }
    }

    if not wanted[hole] or plan.outcome[hole] { continue }
    spare = nearest_spare(hole, plan.outcome, wanted) else return plan
    plan.fill(hole, spare)
  }

  plan
}

// The picture is filled, unless every atom is already in it.
pub spec fn is_best(held: [Bool], wanted: Pattern) -> Bool {
  is_within(wanted, held) or is_within(held, wanted)
}

spec fn is_within(part: [Bool], whole: [Bool]) -> Bool {
  part.size == grid.site_count and whole.size == grid.site_count and every site: Site {
    if part[site] { whole[site] }
  }
}

fn nearest_spare(hole: Site, held: Pattern, wanted: Pattern) -> Site? {
  claim if result is some(site) { held[site] and not wanted[site] } else { is_within(held, wanted) }

  spares = grid.sites().filter(site => held[site] and not wanted[site])
  spares.min_by(site => grid.distance(site, hole))
}

// If other atoms stand between the spare and the hole, each moves up to the next one's place.
fn Plan.fill(edit self, hole: Site, spare: Site) {
  proved require @outcome[spare] and not @outcome[hole]
  claim @start == old @start and grid.count(@outcome) == grid.count(old @outcome)
  claim every site: Site {
    @outcome[site] == (site != spare and (site == hole or (old @outcome)[site]))
  }

  var gap = hole
  while gap != spare {
    invariant every site: Site {
      @outcome[site] == (site != gap and (site == hole or (old @outcome)[site]))
    }

    decreases grid.distance(gap, spare)

    move = Move.into(gap, spare, @outcome)
    gap = move.from()
    @add(move)
  }
}

fn Plan.add(edit self, take move: Move) {
  proved require move.is_clear(@outcome)

  @outcome[move.from()] = false
  @outcome[move.to()] = true
  @moves.push(move)
}
