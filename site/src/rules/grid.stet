// The square of sites, in the middle of the chamber, where the traps stand.
import shading { Vec2, vec2 }

pub const side = 21
pub const site_count = side * side
pub const spacing: F32 = 1.6

// From the middle of the grid to its edge, which is half a spacing past the last traps.
pub const reach: F32 = spacing * F32(side) / 2

// Sites are numbered row by row, from the top left.
pub type Site = Int where 0 <= it < site_count
pub const middle: Site = site_count / 2

// A yes or a no for each site, such as whether it holds an atom or the picture wants one there.
pub type Pattern = List<Bool> where it.size == site_count

pub fn sites() -> List<Site> {
  claim every site: Site { result.has(site) }

  List.filled_by(site_count, site => site)
}

pub fn blank() -> Pattern { List.filled(site_count, false) }
pub fn count(pattern: [Bool]) -> Int { pattern.count(is_marked => is_marked) }

pub fn column(site: Site) -> Int { site % side }
pub fn row(site: Site) -> Int { site / side }

// The fewest hops from one site to another, along rows and columns.
pub fn distance(from: Site, to: Site) -> Int {
  (column(from) - column(to)).abs() + (row(from) - row(to)).abs()
}

pub fn place(site: Site) -> Vec2 {
  (vec2(F32(column(site)), F32(row(site))) + 0.5) * spacing - reach
}

// The site that's nearest to a place, unless that's off the grid.
pub fn site_at(at: Vec2) -> Site? {
  if not (at.max_abs_component() < reach) { return none }
  cell = (at + reach) / spacing
  cell.y.to_int_clamped(0, side - 1) * side + cell.x.to_int_clamped(0, side - 1)
}

expect place(middle).length() < 0.001
expect site_at(vec2(-spacing, spacing * 2.4)) == middle + 2 * side - 1
expect site_at(vec2(reach + 0.1, 0)) is none
expect distance(side - 1, side) == side

test "each site is found at its own place" {
  for site in 0..site_count { expect site_at(place(site)) == site }
}
