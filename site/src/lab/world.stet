// The whole experiment, which moves on 60 steps a second.
import random { Rng }
import shading { Vec2, saturate }
import ../rules/arrow { Arrow }
import ../rules/atom { Atom }
import ../rules/beam { Beam }
import ../rules/grid { Pattern, Site }
import ../rules/plan
import ../rules/sample { Sample }
import ../rules/slide
import ./catching
import ./cooling
import ./film { Film }
import ./optics { Laser, Optics }
import ./playback { Playback }
import ./sparks { Spark }
import ./tag { Tag }
import ./tweezers { Speed, Tweezers }

part world/her_atoms

pub const steps_per_second = 60

const zoom_steps: F32 = 110
const dimming_steps: F32 = 30
const released_momentum: F32 = 3

pub table Stage | label: Str {
  cooling       | "1 · Cool"
  catching      | "2 · Catch"
  arranging     | "3 · Arrange"
}

// `zoom` goes from 0, for a view of the whole chamber, to 1 for a view of the traps. `dimming` goes
// to 1 as the beams fade from sight. `wanted` is the picture, and `shielded` has the atoms that
// were in it, or being carried to it, when catching last began. `stranded` has the picture's atoms,
// during a catch that has cut their glides short. `is_film_short` says that the picture is the
// largest frame of a film that had too few atoms to start.
pub type World {
  pub optics: Optics,
  pub readonly wanted: Pattern,
  pub readonly shielded: Pattern,
  pub readonly stranded: Pattern? = none,
  pub readonly stage: Stage = :cooling,
  pub readonly sample: Sample,
  pub readonly tweezers: Tweezers,
  pub readonly playback: Playback? = none,
  pub readonly is_film_short: Bool = false,
  pub readonly tag: Tag? = none,
  pub readonly sparks: List<Spark> = [],
  pub readonly zoom: F32 = 0,
  pub readonly dimming: F32 = 0,
  pub readonly steps: Int = 0,
  rng: Rng,
}
  claim 0 <= @dimming <= 1

  // Only the tweezers change the traps while they have a plan, so nothing gets in its way.
  claim @tweezers.fit(@sample.held)
  claim @stage == :arranging or @tweezers.is_unused()

  // The traps are off for cooling.
  claim if @stage == :cooling {
    every site: Site { not @sample.held[site] }
  }

  // Atoms are only stranded during a catch, which can't knock them out.
  claim if @stranded is some(atoms) {
    @stage == :catching and atoms.has(true) and every site: Site {
      if atoms[site] { @sample.held[site] and @shielded[site] }
    }
  }

  // A playing film's frame is the picture, and there are enough atoms for every one of its frames.
  claim if @playback is some(playback) {
    @stage == :arranging
      and @wanted == playback.frame()
      and every frame in playback.frames { grid.count(frame) <= grid.count(@sample.held) }
  }

// The atoms that a visitor could count, which are the panel's two figures.
pub spec fn World.atom_count(self) -> Int { @sample.flying.size + grid.count(@sample.held) }

pub fn World.new(seed: Int, atom_count: Size = 3000) -> World {
  claim result.atom_count() == atom_count

  var rng = random.new(seed)
  swarm = List.filled_by(atom_count, _ => cooling.hot_atom(edit rng))
  World.of(Sample(swarm), :cooling, rng)
}

// A world that begins with these atoms, and no picture.
pub fn World.of(take sample: Sample, stage: Stage, take rng: Rng) -> World {
  proved require stage != :cooling or every site: Site { not sample.held[site] }

  World {
    optics: Optics(),
    wanted: grid.blank(),
    shielded: grid.blank(),
    stage,
    sample,
    tweezers: Tweezers(),
    rng,
  }
}

// `speed` is the tweezers' alone.
pub fn World.step(edit self, speed: Speed = :slow) {
  claim @atom_count() == (old self).atom_count()
  claim @stage == old @stage and @wanted == old @wanted and @shielded == old @shielded
  claim identical(@playback, old @playback) and @stranded == old @stranded

  // Each flying atom has taken one step in the beams, unless it has just flown out of a collision.
  claim if @stage == :catching {
    every atom in @sample.flying {
      catching.has_collided(atom)
        or any before in old @sample.flying { atom.follows(before, @beams()) }
    }
  } else {
    @sample.flying_follows(old @sample, @beams())
  }

  // No atom drops out of flight, unless its step has left it slow and inside a trap.
  claim if @stage == :catching {
    every before in old @sample.flying {
      any atom: Atom {
        atom.follows(before, @beams())
          and (catching.trap_around(atom) is not none
            or any flying in @sample.flying { identical(flying, atom) })
      }
    }
  }

  // Those beams come from lasers that the visitor sees lit, and none shines during arranging.
  claim identical(@optics, old @optics)
  claim every beam in @beams() {
    @stage != :arranging and any laser in @optics.lasers {
      identical(beam, @optics.beam_of(laser)) and @power_of(laser) > 0
    }
  }

  // Arranging always gets on with the picture.
  claim if @stage == :arranging {
    @tweezers.have_advanced(old @tweezers, @sample.held, @wanted)
  }

  // Only a tweezer or a glide fills or empties a trap then, and each slide gets its glide in turn.
  claim if @stage == :arranging {
    @tweezers.account_for(old @sample.held, @sample.held)
      and @tweezers.have_followed_slides(old @tweezers, speed)
  }

  // A catch never knocks an atom out of a shielded trap.
  claim if @stage == :catching {
    every site: Site {
      if @shielded[site] { @sample.held[site] == (old @sample.held)[site] }
    }
  }

  // So an atom that was the picture's as the catch began is still the picture's. If its glides were
  // cut short, no other joins them.
  claim if @stage == :catching {
    every site: Site {
      if @shielded[site] or old @stranded is not none {
        @is_arranged(site) == (old self).is_arranged(site)
      }
    }
  }

  // Any other trap changes only if a slow atom has just flown into it.
  claim every site: Site {
    if @stage == :catching and @sample.held[site] != (old @sample.held)[site] {
      any atom: Atom {
        catching.trap_around(atom) == site
          and any before in old @sample.flying { atom.follows(before, @beams()) }
      }
    }
  }

  @steps += 1
  @zoom = saturate(@zoom + (if @stage == :cooling { -1 } else { 1 }) / zoom_steps)
  @dimming = saturate(@dimming + (if @stage == :arranging { 1 } else { -1 }) / dimming_steps)
  sparks.fade(edit @sparks)

  beams = @beams()
  cooling.step(edit @sample, @optics, beams, edit @rng)
  match @stage {
    :cooling => @follow_tag()
    :catching => catching.step(edit @sample, @shielded, edit @sparks, edit @rng)
    :arranging => @tweezers.step(edit @sample, @wanted, speed, edit @sparks)
  }
}

// The beams are off for arranging, so the cloud drifts away.
pub fn World.beams(self) -> List<Beam> {
  claim every laser in @optics.lasers {
    if @power_of(laser) > 0 and @stage != :arranging {
      any beam in result { identical(beam, @optics.beam_of(laser)) }
    }
  }

  if @stage == :arranging { [] } else { @optics.beams() }
}

// How brightly a laser is drawn, from 0 to 1.
pub fn World.power_of(self, laser: Laser) -> F32 {
  if laser.is_on { 1 - @dimming } else { 0 }
}

fn World.follow_tag(edit self) {
  // A tag is drawn for the wide view, and would be enormous in the close one.
  if @zoom > 0 { return }
  if @tag?.is_done() != false { @tag = Tag.of_fastest(@sample.flying) }
  if edit @tag is some(tag) { tag.follow(@sample.flying) }
}

pub fn World.enter(edit self, stage: Stage) {
  claim @atom_count() == (old self).atom_count()
  claim @stage == stage and @wanted == old @wanted
  claim @sample.keeps_flying(old @sample)

  // A film plays on only if the stage stays the same.
  claim if stage == old @stage { identical(self, old self) } else { @playback is none }

  // Only going back to cooling lets any atom go.
  claim if stage != :cooling { identical(@sample, old @sample) }

  // A catch begins by shielding every atom that's in the picture, in a tweezer, gliding or about to
  // glide, and no other trap.
  claim if stage == :catching and old @stage != :catching {
    every site: Site {
      @shielded[site]
        == (@sample.held[site]
          and (@wanted[site]
            or ((old @tweezers).glide is some(glide) and (glide.picture[site] or glide.atoms[site]))
            or ((old @tweezers).slides.first() is some(next) and next.picture[site])
            or any job in old @tweezers.jobs {
              job.came_from is not none and job.route[0] == site
            }))
    }
  } else {
    @shielded == old @shielded
  }

  // A catch begins with just the same atoms counting as the picture's, and they're all shielded.
  claim if stage == :catching and old @stage != :catching {
    every site: Site {
      @is_arranged(site) == (old self).is_arranged(site)
        and if @is_arranged(site) { @sample.held[site] and @shielded[site] }
    }
  }

  // Atoms are stranded just if a catch cuts glides short, and they're those of the slid picture.
  claim if stage != old @stage {
    (@stranded is not none) == (stage == :catching and (old @tweezers).are_sliding())
  }

  claim if stage != old @stage and @stranded is not none {
    every site: Site {
      @is_arranged(site)
        == (((old @tweezers).glide is some(glide) and glide.picture[site])
          or ((old @tweezers).slides.first() is some(next) and next.picture[site]))
    }
  }

  if stage == @stage { return }
  @stop_film()
  if stage == :catching { @shielded = @atoms_to_shield() }
  @stranded = if stage == :catching { @atoms_to_strand() } else { none }
  (@tag, @tweezers) = (none, Tweezers())
  match stage {
    :cooling => {
      @optics.slack = 0
      for site in grid.sites() { @release(site) }
    }
    :catching => {
      // The cloud is brought over the traps, and allowed to spread across them.
      @optics = Optics { ..@optics, focus: Vec2.zero(), twist: 0, slack: grid.reach * 0.7 }
    }
    :arranging => {}
  }

  @stage = stage
}

pub fn World.ask_for(edit self, picture: Pattern) {
  claim identical(self, World { ..old self, wanted: picture, playback: none, is_film_short: false })

  @stop_film()
  @wanted = picture
}

// Adds a site to the picture, or rubs it out.
pub fn World.mark(edit self, site: Site, is_wanted: Bool) {
  claim if @wanted == old @wanted { identical(self, old self) } else { @playback is none }

  if @wanted[site] == is_wanted { return }
  @stop_film()
  @wanted[site] = is_wanted
}

pub fn World.slide(edit self, arrow: Arrow) {
  require @stage == :arranging, slide.is_allowed(@wanted, arrow)
  claim @wanted == slide.slid(old @wanted, arrow) and @playback is none
  claim identical(@sample, old @sample)
  claim @tweezers.have_queued(old @tweezers, old @wanted, arrow, @sample.held)

  @tweezers.add_slide(@wanted, arrow, @sample.held)
  @ask_for(slide.slid(@wanted, arrow))
}

// Returns the place of the frame that has become the picture.
pub fn World.play(edit self, film: Film) -> Size {
  require @stage == :arranging, film.can_play()
  claim result < film.frames.size and @wanted == film.frames[result]
  claim identical(@sample, old @sample)

  // It starts at the first frame if it has the atoms, and otherwise shows its earliest largest one.
  claim if every frame in film.frames { grid.count(frame) <= grid.count(@sample.held) } {
    result == 0
      and not @is_film_short
      and @playback is some(started)
      and started.frames == film.frames
      and started.current == 0
      and started.steps_held == 0
      and not started.is_releasing
  } else {
    result == film.largest() and @is_film_short and @playback is none
  }

  claim if not @is_film_short { @has_queued_any_slide(old self) }

  playback = Playback(film)
  is_short = grid.count(@sample.held) < playback.atoms_needed
  shown = if is_short { film.largest() } else { 0 }
  if not is_short { @glide_toward(film.frames[0]) }
  @ask_for(film.frames[shown])
  if is_short { @is_film_short = true } else { @playback = playback }
  shown
}

// This comes before each step, as the tour does.
pub fn World.run_film(edit self) {
  claim @atom_count() == (old self).atom_count() and @sample.keeps_flying(old @sample)
  claim if old @playback is none { identical(self, old self) }

  spec was_whole = old @tweezers.jobs.is_empty()
    and not (old @tweezers).are_sliding()
    and every site: Site {
      if (old @wanted)[site] { (old @sample.held)[site] }
    }

  // The film plays on. It goes to the next frame just when this one has been whole for half a
  // second.
  claim if old @playback is some(before) {
    @playback is some(now)
      and now.frames == before.frames
      and if was_whole and before.steps_held + 1 == steps_per_second / 2 {
        now.current == (before.current + 1) % before.frames.size and now.steps_held == 0
      } else {
        now.current == before.current
          and now.steps_held == if was_whole { before.steps_held + 1 } else { 0 }
      }
  }

  // A new frame that's the last one slid by one trap always glides.
  claim if @wanted != old @wanted and slide.between(old @wanted, @wanted) is some(arrow) {
    @tweezers.slides == [tweezers.Slide { picture: old @wanted, arrow }]
  }

  // The spares go just when they're waiting and a largest frame is whole. No other atom is touched.
  claim if old @playback is some(before) and @playback is some(now) {
    if before.is_releasing
        and was_whole
        and every frame in before.frames { grid.count(frame) <= grid.count(old @wanted) } {
      @sample.held == old @wanted and not now.is_releasing
    } else {
      identical(@sample, old @sample)
        and @has_queued_any_slide(old self)
        and now.is_releasing == before.is_releasing
    }
  }

  var playback = @playback.take() else return
  is_whole = @is_whole()
  if playback.is_releasing and is_whole and grid.count(@wanted) == playback.atoms_needed {
    @release_spares()
    playback.is_releasing = false
  }

  playback.step(is_whole)

  // The film only moves on from a whole frame, so a slide will find that finished.
  prove playback.frame() == @wanted or @is_whole()
  @glide_toward(playback.frame())
  @wanted = playback.frame()
  @playback = playback
}

// The tweezers are as they were, but that they've been told of a new picture that's the last one
// slid by one trap.
spec fn World.has_queued_any_slide(self, before: World) -> Bool {
  if @wanted != before.wanted and slide.between(before.wanted, @wanted) is some(arrow) {
    @tweezers.have_queued(before.tweezers, before.wanted, arrow, @sample.held)
  } else {
    identical(@tweezers, before.tweezers)
  }
}

// A film's next frame glides in if it's the picture slid by one trap.
fn World.glide_toward(edit self, frame: Pattern) {
  proved require @stage == :arranging

  if frame != @wanted and slide.between(@wanted, frame) is some(arrow) {
    @tweezers.add_slide(@wanted, arrow, @sample.held)
  }
}

pub fn World.stop_film(edit self) { (@playback, @is_film_short) = (none, false) }

// A film never waits for an atom: once the tweezers have done their best, its frame is filled.
pub proof fn a_film_never_stalls(world: World) {
  require world.playback is not none, plan.is_best(world.sample.held, world.wanted)
  claim every site: Site {
    if world.wanted[site] { world.sample.held[site] }
  }
}

// The picture is filled, and the tweezers are at rest.
fn World.is_whole(self) -> Bool {
  @tweezers.jobs.is_empty()
    and not @tweezers.are_sliding()
    and grid.sites().all(site => @sample.held[site] or not @wanted[site])
}

pub fn World.can_let_spares_go(self) -> Bool {
  trapped = grid.count(@sample.held)
  if @playback is some(playback) {
    return not playback.is_releasing and trapped > playback.atoms_needed
  }

  wanted = grid.count(@wanted)
  0 < wanted < trapped and @placed() == wanted
}

// A film's spares wait for its largest frame, since a smaller one would leave it short.
pub fn World.let_spares_go(edit self) {
  claim @atom_count() == (old self).atom_count()
  claim if old @playback is not none {
    identical(@sample, old @sample) and @playback?.is_releasing == true
  } else {
    every site: Site {
      @sample.held[site] == (@wanted[site] and (old @sample.held)[site])
    }
  }

  if edit @playback is some(playback) { playback.is_releasing = true } else { @release_spares() }
}

pub fn World.release_spares(edit self) {
  claim @atom_count() == (old self).atom_count()
  claim @stage == old @stage and @wanted == old @wanted and @shielded == old @shielded
  claim @sample.keeps_flying(old @sample)

  // Every spare goes, and every atom of the picture stays.
  claim every site: Site {
    @sample.held[site] == (@wanted[site] and (old @sample.held)[site])
  }

  @stop_film()
  (@tweezers, @stranded) = (Tweezers(), none)
  for site in grid.sites() {
    if not @wanted[site] { @release(site) }
  }
}

fn World.release(edit self, site: Site) {
  proved require @tweezers.is_unused() and @playback is none and @stranded is none

  @sample.release(site, cooling.thermal(released_momentum, edit @rng))
}
