// The whole experiment, which moves on 60 steps a second. Its parts have what a visitor can do to
// it.
import random { Rng }
import shading { Vec2, saturate }
import ../rules/arrow { Arrow }
import ../rules/atom { Atom }
import ../rules/beam { Beam }
import ../rules/grid { Pattern, Site }
import ../rules/plan
import ../rules/sample { Sample }
import ../rules/slide
import ./catching
import ./cooling
import ./film { Film }
import ./optics { Laser, Optics }
import ./playback { Playback }
import ./sparks { Spark }
import ./tag { Tag }
import ./tweezers { Speed, Tweezers }

part world/stages, world/picture, world/her_atoms, world/spares, world/playing

pub const steps_per_second = 60

const zoom_steps: F32 = 110
const dimming_steps: F32 = 30

pub type World {
  pub optics: Optics,
  pub readonly stage: Stage = :cooling,
  pub readonly sample: Sample,
  pub readonly tweezers: Tweezers,

  // The picture.
  pub readonly wanted: Pattern,
  // The atoms that the latest catch couldn't knock out. world/her_atoms.stet says which they are.
  pub readonly shielded: Pattern,
  // The picture's atoms, during a catch that has cut their glides short.
  pub readonly stranded: Pattern? = none,

  pub readonly playback: Playback? = none,
  // The picture is the largest frame of a film that had too few atoms to start.
  pub readonly is_film_short: Bool = false,

  pub readonly tag: Tag? = none,
  pub readonly sparks: List<Spark> = [],
  // This goes from 0, for a view of the whole chamber, to 1 for a view of the traps.
  pub readonly zoom: F32 = 0,
  // This goes to 1 as the beams fade from sight.
  pub readonly dimming: F32 = 0,

  pub readonly steps: Int = 0,
  rng: Rng,
}
  claim 0 <= @dimming <= 1

  // Only the tweezers change the traps while they have a plan, so nothing gets in its way.
  claim @tweezers.fit(@sample.held)
  claim @stage == :arranging or @tweezers.is_unused()

  // The traps are off for cooling.
  claim if @stage == :cooling {
    every site: Site { not @sample.held[site] }
  }

  // Atoms are only stranded during a catch, which can't knock them out.
  claim if @stranded is some(atoms) {
    @stage == :catching and atoms.has(true) and every site: Site {
      if atoms[site] { @sample.held[site] and @shielded[site] }
    }
  }

  // A playing film's frame is the picture, and there are enough atoms for every one of its frames.
  claim if @playback is some(playback) {
    @stage == :arranging
      and @wanted == playback.frame()
      and every frame in playback.frames { grid.count(frame) <= grid.count(@sample.held) }
  }

// The atoms that a visitor could count, which are the panel's two figures.
pub spec fn World.atom_count(self) -> Int { @sample.flying.size + grid.count(@sample.held) }

pub fn World.new(seed: Int, atom_count: Size = 3000) -> World {
  claim result.atom_count() == atom_count

  var rng = random.new(seed)
  swarm = List.filled_by(atom_count, _ => cooling.hot_atom(edit rng))
  World.of(Sample(swarm), :cooling, rng)
}

// A world that begins with these atoms, and no picture.
pub fn World.of(take sample: Sample, stage: Stage, take rng: Rng) -> World {
  proved require stage != :cooling or every site: Site { not sample.held[site] }

  World {
    optics: Optics(),
    wanted: grid.blank(),
    shielded: grid.blank(),
    stage,
    sample,
    tweezers: Tweezers(),
    rng,
  }
}

// `speed` is the tweezers' alone.
pub fn World.step(edit self, speed: Speed = :slow) {
  claim @atom_count() == (old self).atom_count()
  claim @stage == old @stage and @wanted == old @wanted and @shielded == old @shielded
  claim identical(@playback, old @playback) and @stranded == old @stranded

  // Each flying atom has taken one step in the beams, unless it has just flown out of a collision.
  claim if @stage == :catching {
    every atom in @sample.flying {
      catching.has_collided(atom)
        or any before in old @sample.flying { atom.follows(before, @beams()) }
    }
  } else {
    @sample.flying_follows(old @sample, @beams())
  }

  // No atom drops out of flight, unless its step has left it slow and inside a trap.
  claim if @stage == :catching {
    every before in old @sample.flying {
      any atom: Atom {
        atom.follows(before, @beams())
          and (catching.trap_around(atom) is not none
            or any flying in @sample.flying { identical(flying, atom) })
      }
    }
  }

  // Those beams come from lasers that the visitor sees lit, and none shines during arranging.
  claim identical(@optics, old @optics)
  claim every beam in @beams() {
    @stage != :arranging and any laser in @optics.lasers {
      identical(beam, @optics.beam_of(laser)) and @power_of(laser) > 0
    }
  }

  // Arranging always gets on with the picture.
  claim if @stage == :arranging {
    @tweezers.have_advanced(old @tweezers, @sample.held, @wanted)
  }

  // Only a tweezer or a glide fills or empties a trap then, and each slide gets its glide in turn.
  claim if @stage == :arranging {
    @tweezers.account_for(old @sample.held, @sample.held)
      and @tweezers.have_followed_slides(old @tweezers, speed)
  }

  // A catch never knocks an atom out of a shielded trap.
  claim if @stage == :catching {
    every site: Site {
      if @shielded[site] { @sample.held[site] == (old @sample.held)[site] }
    }
  }

  // So an atom that was the picture's as the catch began is still the picture's. If its glides were
  // cut short, no other joins them.
  claim if @stage == :catching {
    every site: Site {
      if @shielded[site] or old @stranded is not none {
        @is_arranged(site) == (old self).is_arranged(site)
      }
    }
  }

  // Any other trap changes only if a slow atom has just flown into it.
  claim every site: Site {
    if @stage == :catching and @sample.held[site] != (old @sample.held)[site] {
      any atom: Atom {
        catching.trap_around(atom) == site
          and any before in old @sample.flying { atom.follows(before, @beams()) }
      }
    }
  }

  @steps += 1
  @zoom = saturate(@zoom + (if @stage == :cooling { -1 } else { 1 }) / zoom_steps)
  @dimming = saturate(@dimming + (if @stage == :arranging { 1 } else { -1 }) / dimming_steps)
  sparks.fade(edit @sparks)

  beams = @beams()
  cooling.step(edit @sample, @optics, beams, edit @rng)
  match @stage {
    :cooling => @follow_tag()
    :catching => catching.step(edit @sample, @shielded, edit @sparks, edit @rng)
    :arranging => @tweezers.step(edit @sample, @wanted, speed, edit @sparks)
  }
}

// The beams are off for arranging, so the cloud drifts away.
pub fn World.beams(self) -> List<Beam> {
  claim every laser in @optics.lasers {
    if @power_of(laser) > 0 and @stage != :arranging {
      any beam in result { identical(beam, @optics.beam_of(laser)) }
    }
  }

  if @stage == :arranging { [] } else { @optics.beams() }
}

// How brightly a laser is drawn, from 0 to 1.
pub fn World.power_of(self, laser: Laser) -> F32 {
  if laser.is_on { 1 - @dimming } else { 0 }
}

fn World.follow_tag(edit self) {
  // A tag is drawn for the wide view, and would be enormous in the close one.
  if @zoom > 0 { return }
  if @tag?.is_done() != false { @tag = Tag.of_fastest(@sample.flying) }
  if edit @tag is some(tag) { tag.follow(@sample.flying) }
}
