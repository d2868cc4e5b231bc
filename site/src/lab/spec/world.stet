// What a step of the world promises, and a change of stage. `before` is the world as it was.
part of world

// A step changes nothing that the visitor has chosen, or that a catch began with.
pub spec fn World.has_same_settings(self, before: World) -> Bool {
  @stage == before.stage
    and @wanted == before.wanted
    and identical(@optics, before.optics)
    and identical(@playback, before.playback)
    and @shielded == before.shielded
    and @stranded == before.stranded
}

// The beams come from lasers that the visitor sees lit, and none shines during arranging.
pub spec fn World.is_pushed_by_lit_lasers_only(self) -> Bool {
  every beam in @beams() {
    @stage != :arranging and any laser in @optics.lasers {
      identical(beam, @optics.beam_of(laser)) and @power_of(laser) > 0
    }
  }
}

// Each flying atom has taken one step in the beams, unless it has just flown out of a collision.
pub spec fn World.has_flown_one_step(self, before: World) -> Bool {
  if @stage != :catching { return @sample.flying_follows(before.sample, @beams()) }
  every atom in @sample.flying {
    catching.has_collided(atom)
      or any earlier in before.sample.flying { atom.follows(earlier, @beams()) }
  }
}

// No atom drops out of flight, unless its step has left it slow and inside a trap.
pub spec fn World.has_caught_only_slow_atoms(self, before: World) -> Bool {
  every earlier in before.sample.flying {
    any atom: Atom {
      atom.follows(earlier, @beams())
        and (catching.trap_around(atom) is not none
          or any flying in @sample.flying { identical(flying, atom) })
    }
  }
}

// A trap changes only if a slow atom has just flown into it.
pub spec fn World.has_changed_only_entered_traps(self, before: World) -> Bool {
  every site: Site {
    if @sample.held[site] != before.sample.held[site] {
      any atom: Atom {
        catching.trap_around(atom) == site
          and any earlier in before.sample.flying { atom.follows(earlier, @beams()) }
      }
    }
  }
}

// A catch never knocks an atom out of a shielded trap. So an atom that was the picture's as the
// catch began is still the picture's. If its glides were cut short, no other joins them.
pub spec fn World.has_kept_shielded_atoms(self, before: World) -> Bool {
  every site: Site {
    (if @shielded[site] { @sample.held[site] == before.sample.held[site] })
      and if @shielded[site] or before.stranded is not none {
        @is_arranged(site) == before.is_arranged(site)
      }
  }
}

// Arranging always gets on with the picture. Only a tweezer or a glide fills or empties a trap
// then, and each slide gets its glide in turn.
pub spec fn World.has_got_on_with_picture(self, before: World, speed: Speed) -> Bool {
  @tweezers.have_advanced(before.tweezers, @sample.held, @wanted)
    and @tweezers.account_for(before.sample.held, @sample.held)
    and @tweezers.have_followed_slides(before.tweezers, speed)
}

// A catch begins by shielding every atom that's in the picture, in a tweezer, gliding or about to
// glide, and no other trap.
pub spec fn World.shields_picture_of(self, before: World) -> Bool {
  every site: Site {
    @shielded[site]
      == (@sample.held[site]
        and (@wanted[site]
          or is_in_slid_picture(site, before.tweezers)
          or (before.tweezers.glide is some(glide) and glide.atoms[site])
          or any job in before.tweezers.jobs {
            job.came_from is not none and job.route[0] == site
          }))
  }
}

// A catch begins with just the same atoms counting as the picture's, and they're all shielded.
pub spec fn World.has_same_atoms_arranged(self, before: World) -> Bool {
  every site: Site {
    @is_arranged(site) == before.is_arranged(site)
      and if @is_arranged(site) { @sample.held[site] and @shielded[site] }
  }
}

// Atoms are stranded just if a catch cuts glides short, and they're those of the slid picture.
pub spec fn World.strands_just_glides_of(self, before: World) -> Bool {
  (@stranded is not none) == (@stage == :catching and before.tweezers.have_glides_left())
    and if @stranded is not none {
      every site: Site {
        @is_arranged(site) == is_in_slid_picture(site, before.tweezers)
      }
    }
}

// This repeats part of `is_arranged` on purpose, so that one slip can't change both.
spec fn is_in_slid_picture(site: Site, tweezers: Tweezers) -> Bool {
  (tweezers.glide is some(glide) and glide.picture[site])
    or (tweezers.slides.first() is some(next) and next.picture[site])
}
