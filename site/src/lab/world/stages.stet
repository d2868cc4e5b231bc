// Going from one stage to another.
part of world

pub table Stage | label: Str {
  cooling       | "1 · Cool"
  catching      | "2 · Catch"
  arranging     | "3 · Arrange"
}

pub fn World.enter(edit self, stage: Stage) {
  claim @atom_count() == (old self).atom_count()
  claim @stage == stage and @wanted == old @wanted
  claim @sample.keeps_flying(old @sample)

  // A film plays on only if the stage stays the same.
  claim if stage == old @stage { identical(self, old self) } else { @playback is none }

  // Only going back to cooling lets any atom go.
  claim if stage != :cooling { identical(@sample, old @sample) }

  spec begins_catch = stage == :catching and old @stage != :catching
  claim if begins_catch { @shields_picture_of(old self) } else { @shielded == old @shielded }
  claim if begins_catch { @has_same_atoms_arranged(old self) }
  claim if stage != old @stage { @strands_just_glides_of(old self) }

  if stage == @stage { return }
  @stop_film()
  if stage == :catching { @shielded = @atoms_to_shield() }
  @stranded = if stage == :catching { @atoms_to_strand() } else { none }
  (@tag, @tweezers) = (none, Tweezers())
  match stage {
    :cooling => {
      @optics.slack = 0
      for site in grid.sites() { @release(site) }
    }
    :catching => {
      // The cloud is brought over the traps, and allowed to spread across them.
      @optics = Optics { ..@optics, focus: Vec2.zero(), twist: 0, slack: grid.reach * 0.7 }
    }
    :arranging => {}
  }

  @stage = stage
}
