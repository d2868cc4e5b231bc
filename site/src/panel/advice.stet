// A sentence or two on how the experiment is going, and what to try next.
import ../lab/optics { Optics }
import ../lab/world { World }
import ../rules/grid

// Light that's tuned closer to resonance than this hardly cools.
const closest_red_tuning: F32 = -5

// Light that's tuned further to the red than this misses most atoms of a swarm that's only warm.
const far_red_tuning: F32 = -24
const warm_microkelvin: F32 = 700

const cold_microkelvin: F32 = 70
const catchable_microkelvin: F32 = 2 * cold_microkelvin
const most_harmless_twist: F32 = 8
const well_loaded_percent = 44

// In each stage, the first line that has something to say wins.
pub fn advice(world: World, microkelvin: F32) -> Text {
  optics = world.optics
  match world.stage {
    :cooling => on_unlit_lasers_in_cool(optics)
      else on_tuning(optics.tuning)
      else on_twist(optics.twist)
      else on_lopsided_lasers(optics)
      else on_cooling(optics.tuning, microkelvin)
    :catching => on_unlit_lasers_in_catch(optics)
      else on_tuning(optics.tuning)
      else on_twist(optics.twist)
      else on_loading(percent_loaded(world))
      else on_lopsided_lasers(optics)
      else on_catching(microkelvin)
    :arranging => on_film(world)
      else on_arranging(grid.count(world.sample.held), grid.count(world.wanted), world.placed())
  }
}

fn on_unlit_lasers_in_cool(optics: Optics) -> Text? {
  if optics.lasers.all(laser => not laser.is_on) {
    return "Every laser is off, so nothing slows the atoms."
  }

  if not optics.has_a_laser_off() { return none }
  "With a laser off, the cloud can slip away. Tap the laser in step 1 to light it."
}

// Going back to step 1 to light a laser would cost the visitor her picture.
fn on_unlit_lasers_in_catch(optics: Optics) -> Text? {
  if not optics.has_a_laser_off() { return none }
  `With a laser off, the cloud can slip away. Press "Light every laser".`
}

fn on_tuning(tuning: F32) -> Text? {
  if tuning > 0 {
    return "Blue light pushes the atoms that fly away from it, so the swarm heats up."
  }

  if tuning > closest_red_tuning {
    return "This close to resonance, the light jostles more than it slows."
  }

  none
}

fn on_twist(twist: F32) -> Text? {
  if twist.abs() <= most_harmless_twist { return none }
  "The beams miss the middle, and spin the cloud into a whirlpool."
}

fn on_lopsided_lasers(optics: Optics) -> Text? {
  if not optics.is_lopsided() { return none }
  "The lasers are lopsided, and push the cloud aside. Spread them out in step 1."
}

fn on_cooling(tuning: F32, microkelvin: F32) -> Text {
  if microkelvin < cold_microkelvin {
    return "The atoms are cold enough to catch. Go on to step 2."
  }

  if tuning < far_red_tuning and microkelvin < warm_microkelvin {
    return "Slide the tuning toward the middle, to reach the slower atoms."
  }

  "The swarm is cooling. Keep the band of light on the left slope of the chart."
}

// How full the traps are, leaving out those that are shielded.
fn percent_loaded(world: World) -> Int {
  open = grid.sites().filter(site => not world.shielded[site])
  if open.is_empty() { return 100 }
  100 * open.count(site => world.sample.held[site]) / open.size
}

fn on_loading(percent: Int) -> Text? {
  if percent < well_loaded_percent { return none }
  "That's about as full as the grid gets. Go on to step 3."
}

fn on_catching(microkelvin: F32) -> Text {
  if microkelvin > catchable_microkelvin { return "Most atoms are still too fast to catch." }
  "Slow atoms are falling into the traps."
}

fn on_film(world: World) -> Text? {
  if world.playback is some(playback) {
    return "Frame {playback.current + 1} of {playback.frames.size}"
  }

  if not world.is_film_short { return none }
  missing = grid.count(world.wanted) - grid.count(world.sample.held)
  "The film needs {missing.with_noun("more atom", "more atoms")}. Catch again in step 2."
}

fn on_arranging(trapped: Int, wanted: Int, placed: Int) -> Text {
  if trapped == 0 { return "The traps are empty. Catch some atoms in step 2." }
  if wanted == 0 { return "Draw on the grid, or pick a picture." }
  if placed == wanted {
    return "Your picture is made of {placed.with_noun("atom", "atoms")}."
  }

  if placed == trapped {
    return "The picture needs {wanted - placed} more. Rub some out, or catch again."
  }

  "{placed} of {wanted} are in place."
}
