// The page's one world, and the ways in which a visitor changes it.
import ./lab/world { World }

pub var world = World(Random.below(1_000_000))

pub fn step() { @world.step() }
