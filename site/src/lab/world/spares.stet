// Letting trapped atoms go.
part of world

const released_momentum: F32 = 3

pub fn World.can_let_spares_go(self) -> Bool {
  trapped = grid.count(@sample.held)
  if @playback is some(playback) {
    return not playback.is_releasing and trapped > playback.atoms_needed
  }

  wanted = grid.count(@wanted)
  0 < wanted < trapped and @placed() == wanted
}

// This is the visitor's button, which never stops a film. A film's spares wait for its largest
// frame, since a smaller one would leave it short.
pub fn World.let_spares_go(edit self) {
  claim @atom_count() == (old self).atom_count()
  claim if old @playback is not none {
    identical(@sample, old @sample) and @playback?.is_releasing == true
  } else {
    every site: Site {
      @sample.held[site] == (@wanted[site] and (old @sample.held)[site])
    }
  }

  if edit @playback is some(playback) {
    playback.is_releasing = true
  } else {
    @stop_and_free_spares()
  }
}

// Frees the spares at once. Any film stops, and the tweezers drop their moves and glides, since
// those may count on an atom that's going.
pub fn World.stop_and_free_spares(edit self) {
  claim @atom_count() == (old self).atom_count()
  claim @stage == old @stage and @wanted == old @wanted and @shielded == old @shielded
  claim @sample.keeps_flying(old @sample)
  claim @playback is none and @tweezers.is_unused() and @stranded is none

  // Every spare goes, and every atom of the picture stays.
  claim every site: Site {
    @sample.held[site] == (@wanted[site] and (old @sample.held)[site])
  }

  @stop_film()
  (@tweezers, @stranded) = (Tweezers(), none)
  for site in grid.sites() {
    if not @wanted[site] { @release(site) }
  }
}

fn World.release(edit self, site: Site) {
  proved require @tweezers.is_unused() and @playback is none and @stranded is none

  @sample.release(site, cooling.thermal(released_momentum, edit @rng))
}
