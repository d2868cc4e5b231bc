// The whole experiment, which moves on 60 steps a second.
import random { Rng }
import ../rules/sample { Sample }
import ./cooling
import ./optics { Optics }

pub const steps_per_second = 60

pub type World {
  pub optics: Optics,
  pub readonly sample: Sample,
  pub readonly steps: Int = 0,
  rng: Rng,
}

pub fn World.new(seed: Int, atom_count: Size = 3000) -> World {
  var rng = random.new(seed)
  swarm = List.filled_by(atom_count, _ => cooling.hot_atom(edit rng))
  World { optics: Optics(), sample: Sample(swarm), rng }
}

pub fn World.step(edit self) {
  @steps += 1
  beams = @optics.beams()
  @sample.update_flying((edit atom) => cooling.step(edit atom, @optics, beams, edit @rng))
}
