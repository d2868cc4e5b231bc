// The whole experiment, which moves on 60 steps a second.
import random { Rng }
import shading { Vec2, saturate }
import ../rules/grid { Site }
import ../rules/sample { Sample }
import ./catching
import ./cooling
import ./optics { Optics }
import ./sparks { Spark }

pub const steps_per_second = 60

const zoom_steps: F32 = 110
const released_momentum: F32 = 3

pub table Stage | label: Str {
  cooling       | "1 · Cool"
  catching      | "2 · Catch"
}

// `zoom` goes from 0, for a view of the whole chamber, to 1 for a view of the traps.
pub type World {
  pub optics: Optics,
  pub readonly stage: Stage = :cooling,
  pub readonly sample: Sample,
  pub readonly sparks: List<Spark> = [],
  pub readonly zoom: F32 = 0,
  pub readonly steps: Int = 0,
  rng: Rng,
}

pub fn World.new(seed: Int, atom_count: Size = 3000) -> World {
  var rng = random.new(seed)
  swarm = List.filled_by(atom_count, _ => cooling.hot_atom(edit rng))
  World { optics: Optics(), sample: Sample(swarm), rng }
}

pub fn World.step(edit self) {
  @steps += 1
  @zoom = saturate(@zoom + (if @stage == :cooling { -1 } else { 1 }) / zoom_steps)
  sparks.fade(edit @sparks)

  beams = @optics.beams()
  @sample.update_flying((edit atom) => cooling.step(edit atom, @optics, beams, edit @rng))
  match @stage {
    :cooling => {}
    :catching => catching.step(edit @sample, edit @sparks, edit @rng)
  }
}

pub fn World.enter(edit self, stage: Stage) {
  if stage == @stage { return }
  @stage = stage
  match stage {
    :cooling => {
      @optics.slack = 0
      for site in grid.sites() { @release(site) }
    }
    // The cloud is brought over the traps, and allowed to spread across them.
    :catching => @optics = Optics {
      ..@optics,
      focus: Vec2.zero(),
      twist: 0,
      slack: grid.reach * 0.7,
    }
  }
}

fn World.release(edit self, site: Site) {
  @sample.release(site, cooling.thermal(released_momentum, edit @rng))
}
