import random
import ../lab/loading { traps_at }

fn routes(held: [Int], wanted: [Int]) -> List<List<Site>> {
  Plan(traps_at(held), traps_at(wanted)).moves.map(move => move.route)
}

test "a hole is filled from the nearest spare" { expect routes([0, 6], [4]) == [[6, 5, 4]] }

test "an atom that's in the way moves up, and the spare takes its place" {
  expect routes([0, 2], [2, 4]) == [[2, 3, 4], [0, 1, 2]]
}

test "a move goes around an atom if that's no longer" {
  expect routes([0, 21], [21, 22]) == [[0, 1, 22]]
}

test "nothing moves if there's no picture, no atom or no hole" {
  expect routes([3], []).is_empty()
  expect routes([], [3]).is_empty()
  expect routes([3, 9], [3]).is_empty()
}

test "as much of any picture is filled as there are atoms for" (seed: Int) {
  var rng = random.new(seed)
  (fullness, coverage) = (rng.float(), rng.float())
  held: Pattern = List.filled_by(grid.site_count, _ => rng.chance(fullness))
  wanted: Pattern = List.filled_by(grid.site_count, _ => rng.chance(coverage))
  outcome = Plan(held, wanted).outcome
  filled = List.filled_by(grid.site_count, site => outcome[site] and wanted[site])
  expect grid.count(filled) == min(grid.count(held), grid.count(wanted))
}
