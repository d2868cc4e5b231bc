// Going from one stage to another.
part of world

pub table Stage | label: Str {
  cooling       | "1 · Cool"
  catching      | "2 · Catch"
  arranging     | "3 · Arrange"
}

pub fn World.enter(edit self, stage: Stage) {
  claim @atom_count() == (old self).atom_count()
  claim @stage == stage and @wanted == old @wanted
  claim @sample.keeps_flying(old @sample)

  // A film plays on only if the stage stays the same.
  claim if stage == old @stage { identical(self, old self) } else { @playback is none }

  // Only going back to cooling lets any atom go.
  claim if stage != :cooling { identical(@sample, old @sample) }

  // A catch begins by shielding every atom that's in the picture, in a tweezer, gliding or about to
  // glide, and no other trap.
  claim if stage == :catching and old @stage != :catching {
    every site: Site {
      @shielded[site]
        == (@sample.held[site]
          and (@wanted[site]
            or ((old @tweezers).glide is some(glide) and (glide.picture[site] or glide.atoms[site]))
            or ((old @tweezers).slides.first() is some(next) and next.picture[site])
            or any job in old @tweezers.jobs {
              job.came_from is not none and job.route[0] == site
            }))
    }
  } else {
    @shielded == old @shielded
  }

  // A catch begins with just the same atoms counting as the picture's, and they're all shielded.
  claim if stage == :catching and old @stage != :catching {
    every site: Site {
      @is_arranged(site) == (old self).is_arranged(site)
        and if @is_arranged(site) { @sample.held[site] and @shielded[site] }
    }
  }

  // Atoms are stranded just if a catch cuts glides short, and they're those of the slid picture.
  claim if stage != old @stage {
    (@stranded is not none) == (stage == :catching and (old @tweezers).are_sliding())
  }

  claim if stage != old @stage and @stranded is not none {
    every site: Site {
      @is_arranged(site)
        == (((old @tweezers).glide is some(glide) and glide.picture[site])
          or ((old @tweezers).slides.first() is some(next) and next.picture[site]))
    }
  }

  if stage == @stage { return }
  @stop_film()
  if stage == :catching { @shielded = @atoms_to_shield() }
  @stranded = if stage == :catching { @atoms_to_strand() } else { none }
  (@tag, @tweezers) = (none, Tweezers())
  match stage {
    :cooling => {
      @optics.slack = 0
      for site in grid.sites() { @release(site) }
    }
    :catching => {
      // The cloud is brought over the traps, and allowed to spread across them.
      @optics = Optics { ..@optics, focus: Vec2.zero(), twist: 0, slack: grid.reach * 0.7 }
    }
    :arranging => {}
  }

  @stage = stage
}
