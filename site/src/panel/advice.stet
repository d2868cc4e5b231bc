// A sentence or two on how the experiment is going, and what to try next.
import ../lab/optics { Optics }
import ../lab/world { World }
import ../rules/grid

const cold_microkelvin: F32 = 70
const well_loaded_percent = 44

pub fn advice(world: World, microkelvin: F32) -> Text {
  match world.stage {
    :cooling => on_beams(world.optics)
      else on_placing(world.optics)
      else on_cooling(world.optics.tuning, microkelvin)
    :catching => on_lighting(world.optics)
      else on_beams(world.optics)
      else on_loading(percent_loaded(world))
      else on_placing(world.optics)
      else on_catching(microkelvin)
    :arranging => on_film(world)
      else on_arranging(grid.count(world.sample.held), grid.count(world.wanted), world.placed())
  }
}

// Going back to step 1 to light a laser would cost the visitor her picture.
fn on_lighting(optics: Optics) -> Text? {
  if not optics.has_a_laser_off() { return none }
  `With a laser off, the cloud can slip away. Press "Light every laser".`
}

// Anything about the beams that keeps them from gathering a cloud.
fn on_beams(optics: Optics) -> Text? {
  if optics.lasers.all(laser => not laser.is_on) {
    return "Every laser is off, so nothing slows the atoms."
  }

  if optics.has_a_laser_off() {
    return "With a laser off, the cloud can slip away. Tap the laser in step 1 to light it."
  }

  if optics.tuning > 0 {
    return "Blue light pushes the atoms that fly away from it, so the swarm heats up."
  }

  if optics.tuning > -5 {
    return "This close to resonance, the light jostles more than it slows."
  }

  if optics.twist.abs() > 8 {
    return "The beams miss the middle, and spin the cloud into a whirlpool."
  }

  none
}

fn on_placing(optics: Optics) -> Text? {
  if not optics.is_lopsided() { return none }
  "The lasers are lopsided, and push the cloud aside. Spread them out in step 1."
}

fn on_cooling(tuning: F32, microkelvin: F32) -> Text {
  if microkelvin < cold_microkelvin {
    return "The atoms are cold enough to catch. Go on to step 2."
  }

  if tuning < -24 and microkelvin < 700 {
    return "Slide the tuning toward the middle, to reach the slower atoms."
  }

  "The swarm is cooling. Keep the band of light on the left slope of the chart."
}

// How full the traps are, leaving out those that are shielded.
fn percent_loaded(world: World) -> Int {
  open = grid.sites().filter(site => not world.shielded[site])
  if open.is_empty() { return 100 }
  100 * open.count(site => world.sample.held[site]) / open.size
}

fn on_loading(percent: Int) -> Text? {
  if percent < well_loaded_percent { return none }
  "That's about as full as the grid gets. Go on to step 3."
}

fn on_catching(microkelvin: F32) -> Text {
  if microkelvin > 2 * cold_microkelvin { return "Most atoms are still too fast to catch." }
  "Slow atoms are falling into the traps."
}

fn on_film(world: World) -> Text? {
  if world.playback is some(playback) {
    return "Frame {playback.current + 1} of {playback.frames.size}"
  }

  if not world.is_film_short { return none }
  missing = grid.count(world.wanted) - grid.count(world.sample.held)
  "The film needs {missing.with_noun("more atom", "more atoms")}. Catch again in step 2."
}

fn on_arranging(trapped: Int, wanted: Int, placed: Int) -> Text {
  if trapped == 0 { return "The traps are empty. Catch some atoms in step 2." }
  if wanted == 0 { return "Draw on the grid, or pick a picture." }
  if placed == wanted {
    return "Your picture is made of {placed.with_noun("atom", "atoms")}."
  }

  if placed == trapped {
    return "The picture needs {wanted - placed} more. Rub some out, or catch again."
  }

  "{placed} of {wanted} are in place."
}
