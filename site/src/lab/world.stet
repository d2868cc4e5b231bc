// The whole experiment, which moves on 60 steps a second. Its parts have what a visitor can do to
// it.
import random { Rng }
import shading { Vec2, saturate }
import ../rules/arrow { Arrow }
import ../rules/atom { Atom }
import ../rules/beam { Beam }
import ../rules/grid { Pattern, Site }
import ../rules/plan
import ../rules/sample { Sample }
import ../rules/slide
import ./catching
import ./cooling
import ./film { Film }
import ./optics { Laser, Optics }
import ./playback { Playback }
import ./sparks { Spark }
import ./tag { Tag }
import ./tweezers { Speed, Tweezers }

part world/stages, world/picture, world/her_atoms, world/spares, world/playing
part spec/world

pub const steps_per_second = 60

const zoom_steps: F32 = 110
const dimming_steps: F32 = 30

pub type World {
  pub optics: Optics,
  pub readonly stage: Stage = :cooling,
  pub readonly sample: Sample,
  pub readonly tweezers: Tweezers,

  // The picture.
  pub readonly wanted: Pattern,
  // The atoms that the latest catch couldn't knock out. world/her_atoms.stet says which they are.
  pub readonly shielded: Pattern,
  // The picture's atoms, during a catch that has cut their glides short.
  pub readonly stranded: Pattern? = none,

  pub readonly playback: Playback? = none,
  // The picture is the largest frame of a film that had too few atoms to start.
  pub readonly is_film_short: Bool = false,

  pub readonly tag: Tag? = none,
  pub readonly sparks: List<Spark> = [],
  // This goes from 0, for a view of the whole chamber, to 1 for a view of the traps.
  pub readonly zoom: F32 = 0,
  // This goes to 1 as the beams fade from sight.
  pub readonly dimming: F32 = 0,

  pub readonly steps: Int = 0,
  rng: Rng,
}
  claim 0 <= @dimming <= 1

  // Only the tweezers change the traps while they have a plan, so nothing gets in its way.
  claim @tweezers.fit(@sample.held)
  claim @stage == :arranging or @tweezers.is_unused()

  // The traps are off for cooling.
  claim if @stage == :cooling {
    every site: Site { not @sample.held[site] }
  }

  // Atoms are only stranded during a catch, which can't knock them out.
  claim if @stranded is some(atoms) {
    @stage == :catching and atoms.has(true) and every site: Site {
      if atoms[site] { @sample.held[site] and @shielded[site] }
    }
  }

  // A playing film's frame is the picture, and there are enough atoms for every one of its frames.
  claim if @playback is some(playback) {
    @stage == :arranging
      and @wanted == playback.frame()
      and every frame in playback.frames { grid.count(frame) <= grid.count(@sample.held) }
  }

// The atoms that a visitor could count, which are the panel's two figures.
pub spec fn World.atom_count(self) -> Int { @sample.flying.size + grid.count(@sample.held) }

pub fn World.new(seed: Int, atom_count: Size = 3000) -> World {
  claim result.atom_count() == atom_count

  var rng = random.new(seed)
  swarm = List.filled_by(atom_count, _ => cooling.hot_atom(edit rng))
  World.of(Sample(swarm), :cooling, rng)
}

// A world that begins with these atoms, and no picture.
pub fn World.of(take sample: Sample, stage: Stage, take rng: Rng) -> World {
  proved require stage != :cooling or every site: Site { not sample.held[site] }

  World {
    optics: Optics(),
    wanted: grid.blank(),
    shielded: grid.blank(),
    stage,
    sample,
    tweezers: Tweezers(),
    rng,
  }
}

// `speed` is the tweezers' alone.
pub fn World.step(edit self, speed: Speed = :slow) {
  claim @atom_count() == (old self).atom_count() and @has_same_settings(old self)
  claim @is_pushed_by_lit_lasers_only() and @has_flown_one_step(old self)
  claim if @stage == :catching { @has_caught_only_slow_atoms(old self) }
  claim if @stage == :catching { @has_changed_only_entered_traps(old self) }
  claim if @stage == :catching { @has_kept_shielded_atoms(old self) }
  claim if @stage == :arranging { @has_got_on_with_picture(old self, speed) }

  @steps += 1
  @zoom = saturate(@zoom + (if @stage == :cooling { -1 } else { 1 }) / zoom_steps)
  @dimming = saturate(@dimming + (if @stage == :arranging { 1 } else { -1 }) / dimming_steps)
  sparks.fade(edit @sparks)

  beams = @beams()
  cooling.step(edit @sample, @optics, beams, edit @rng)
  match @stage {
    :cooling => @follow_tag()
    :catching => catching.step(edit @sample, @shielded, edit @sparks, edit @rng)
    :arranging => @tweezers.step(edit @sample, @wanted, speed, edit @sparks)
  }
}

// The beams are off for arranging, so the cloud drifts away.
pub fn World.beams(self) -> List<Beam> {
  claim every laser in @optics.lasers {
    if @power_of(laser) > 0 and @stage != :arranging {
      any beam in result { identical(beam, @optics.beam_of(laser)) }
    }
  }

  if @stage == :arranging { [] } else { @optics.beams() }
}

// How brightly a laser is drawn, from 0 to 1.
pub fn World.power_of(self, laser: Laser) -> F32 {
  if laser.is_on { 1 - @dimming } else { 0 }
}

fn World.follow_tag(edit self) {
  // A tag is drawn for the wide view, and would be enormous in the close one.
  if @zoom > 0 { return }
  if @tag?.is_done() != false { @tag = Tag.of_fastest(@sample.flying) }
  if edit @tag is some(tag) { tag.follow(@sample.flying) }
}
