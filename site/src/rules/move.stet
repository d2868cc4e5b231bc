// A move carries one atom from trap to trap, along the grid's rows and columns.
import ./grid { Pattern, Site }

// The route has every site that the atom visits, including the first and the last.
pub data Move { route: List<Site> } where route.size >= 2

pub fn Move.from(self) -> Site { @route[0] }
pub fn Move.to(self) -> Site { @route[@route.size - 1] }

// The route starts at an atom, skips no trap, visits none twice, and finds every trap after the
// first one empty.
pub spec fn is_clear_route(route: [Site], held: [Bool]) -> Bool {
  held.size == grid.site_count and route.size > 0 and held[route[0]] and every i in 1..route.size {
    grid.distance(route[i - 1], route[i]) == 1
      and not held[route[i]]
      and every j in 0..i { route[j] != route[i] }
  }
}

pub spec fn Move.is_clear(self, held: [Bool]) -> Bool { is_clear_route(@route, held) }

// Looks from an empty trap toward a full one, and fetches the first atom that's in the way.
pub fn Move.into(gap: Site, toward: Site, held: Pattern) -> Move {
  proved require held[toward] and not held[gap]
  claim result.is_clear(held) and result.to() == gap
  claim grid.distance(result.from(), toward) < grid.distance(gap, toward)

  var route: List<Site> = [gap]
  while not held[route[0]] {
    invariant every i, site in route {
      grid.distance(site, toward) == grid.distance(route[0], toward) + i
    }

    decreases grid.distance(route[0], toward)

    route.insert(0, step(route[0], toward, held))
  }

  Move { route }
}

// The next site on a shortest way to the goal. Where there are two, it prefers an empty one.
fn step(from: Site, goal: Site, held: Pattern) -> Site {
  proved require from != goal
  claim grid.distance(result, from) == 1
  claim grid.distance(result, goal) == grid.distance(from, goal) - 1

  along_row = if grid.column(goal) > grid.column(from) { from + 1 } else { from - 1 }
  along_column = if grid.row(goal) > grid.row(from) { from + grid.side } else { from - grid.side }
  if grid.row(goal) == grid.row(from) { return along_row }
  if grid.column(goal) == grid.column(from) or held[along_row] { along_column } else { along_row }
}
