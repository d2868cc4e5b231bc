// The page's one world, and the ways in which a visitor changes it.
import ./lab/readings { Readings }
import ./lab/world { World }

// Figures that changed on every frame couldn't be read.
const steps_per_reading = 10

pub var world = fresh_world()
pub var readings = Readings(@world)

fn fresh_world() -> World { World(Random.below(1_000_000)) }

pub fn step() {
  @world.step()
  if @world.steps % steps_per_reading == 0 { @readings = Readings(@world) }
}

pub fn start_over() { @world = fresh_world() }
pub fn tune(tuning: Int) { @world.optics.tuning = F32(tuning) }
pub fn twist(amount: Int) { @world.optics.twist = F32(amount) }
