// Helpers for the tests that begin with atoms in the traps.
import random { Rng }
import shading { Vec2 }
import ../rules/atom { Atom }
import ../rules/grid { Pattern }
import ../rules/momentum { Momentum }
import ../rules/sample { Sample }

pub fn random_pattern(edit rng: Rng) -> Pattern {
  share = rng.float()
  List.filled_by(grid.site_count, _ => rng.chance(share))
}

pub fn holding(held: Pattern) -> Sample {
  var sample = Sample(List.filled(grid.count(held), Atom(Vec2.zero(), Momentum {})))
  for site in grid.sites().filter(site => held[site]) { sample.fall_in(0, site, Momentum {}) }
  sample
}
