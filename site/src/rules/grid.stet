// The square of sites, in the middle of the chamber, where the traps stand.
import shading { Vec2, vec2 }

part proofs/grid

pub const side = 21
pub const site_count = side * side
pub const spacing: F32 = 1.6

// From the middle of the grid to its edge, which is half a spacing past the last traps.
pub const reach: F32 = spacing * F32(side) / 2

// Sites are numbered row by row, from the top left.
pub type Site = Int where 0 <= it < site_count
pub const middle: Site = site_count / 2

// A yes or a no for each site, such as whether it holds an atom or the picture wants one there.
pub type Pattern = List<Bool> where it.size == site_count

pub fn sites() -> List<Site> {
  claim every site: Site { result.has(site) }
  claim result.size == site_count and every site: Site { result[site] == site }

  List.filled_by(site_count, site => site)
}

pub fn blank() -> Pattern { List.filled(site_count, false) }
pub fn count(pattern: [Bool]) -> Int { pattern.count(is_marked => is_marked) }

pub fn column(site: Site) -> Int { site % side }
pub fn row(site: Site) -> Int { site / side }

// The fewest hops from one site to another, along rows and columns.
pub fn distance(from: Site, to: Site) -> Int {
  (column(from) - column(to)).abs() + (row(from) - row(to)).abs()
}

pub fn place(site: Site) -> Vec2 {
  claim (result.x - (F32(column(site)) - F32(column(middle))) * spacing).abs() <= 0.0001
  claim (result.y - (F32(row(site)) - F32(row(middle))) * spacing).abs() <= 0.0001

  (vec2(F32(column(site)), F32(row(site))) + 0.5) * spacing - reach
}

// Where an atom is on its way between two traps, as `progress` runs from 0 to 1.
pub fn between(from: Site, to: Site, progress: F32) -> Vec2 { place(from).mix(place(to), progress) }

// How far a trap stands from a place, in spacings.
pub spec fn spacings_from(site: Site, at: Vec2) -> F32 { (place(site) - at).length() / spacing }

// The claims about moves take a `distance` of 1 to mean next door. That's true of just the traps
// that stand one spacing apart, and any other two are at least a diagonal apart.
pub proof fn neighbors_stand_side_by_side(a: Site, b: Site) {
  claim if distance(a, b) == 1 { 0.99 < spacings_from(a, place(b)) < 1.01 } by {
    neighbors_are_near(a, b)
  }

  claim if distance(a, b) != 1 and a != b { spacings_from(a, place(b)) > 1.4 } by {
    others_are_far(a, b)
  }
}

// On its way next door, an atom doesn't brush against any other trap.
pub proof fn a_hop_passes_no_trap(from: Site, to: Site, progress: F32, other: Site) {
  require distance(from, to) <= 1, 0 <= progress <= 1, other != from, other != to
  claim spacings_from(other, between(from, to, progress)) > 0.99

  // The other trap is a spacing away along one axis.
  is_off_the_way(from, to, progress, other)

  // So it's at least that far away.
  length_is_at_least(place(other) - between(from, to, progress))
}

// Nor does it come nearer to an atom that's hopping the same way at the same time.
pub proof fn hops_in_step_stay_apart(
  from: Site,
  to: Site,
  other_from: Site,
  other_to: Site,
  progress: F32,
) {
  require distance(from, to) == 1, 0 <= progress <= 1, other_to != to
  require column(other_to) - column(other_from) == column(to) - column(from)
  require row(other_to) - row(other_from) == row(to) - row(from)

  spec apart = between(other_from, other_to, progress) - between(from, to, progress)
  claim apart.length() / spacing > 0.99

  // They stay a spacing apart along one axis.
  keep_their_distance(from, to, other_from, other_to, progress)

  // So they're at least that far apart.
  length_is_at_least(apart)
}

// The site that's nearest to a place, unless that's off the grid.
pub fn site_at(at: Vec2) -> Site? {
  if not (at.max_abs_component() < reach) { return none }
  cell = (at + reach) / spacing
  cell.y.to_int_clamped(0, side - 1) * side + cell.x.to_int_clamped(0, side - 1)
}

expect place(middle).length() < 0.001
expect site_at(vec2(-spacing, spacing * 2.4)) == middle + 2 * side - 1
expect site_at(vec2(reach + 0.1, 0)) is none
expect distance(side - 1, side) == side

test "each site is found at its own place" {
  for site in 0..site_count { expect site_at(place(site)) == site }
}
