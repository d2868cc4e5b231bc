// Helpers for the tests that need a pattern, or begin with atoms in the traps.
import random { Rng }
import shading { Vec2 }
import ../rules/atom { Atom }
import ../rules/grid { Pattern, Site }
import ../rules/momentum { Momentum }
import ../rules/sample { Sample }
import ./world { World }

pub fn traps_at(sites: [Int]) -> Pattern { grid.sites().map(site => sites.has(site)) }
pub fn first_traps(count: Int) -> Pattern { grid.sites().map(site => site < count) }
pub fn sites_of(pattern: Pattern) -> List<Site> { grid.sites().filter(site => pattern[site]) }

pub fn random_pattern(edit rng: Rng) -> Pattern {
  share = rng.float()
  List.filled_by(grid.site_count, _ => rng.chance(share))
}

pub fn holding(held: Pattern) -> Sample {
  var sample = Sample(List.filled(grid.count(held), Atom(Vec2.zero(), Momentum {})))
  for site in grid.sites().filter(site => held[site]) { sample.fall_in(0, site, Momentum {}) }
  sample
}

// Arrange has begun, with just these traps full and no atom flying.
pub fn arranging(held: Pattern) -> World { World.of(holding(held), :arranging, random.new(1)) }
