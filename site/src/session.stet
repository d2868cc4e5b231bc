// The page's one world, and the tour that runs it. Each part has some of the ways in which a
// visitor changes it.
import shading { Vec2, vec2 }
import storage
import ./draw/lens { Lens }
import ./drawings
import ./lab/film { Edit, Film }
import ./lab/hand { Hand }
import ./lab/optics { Optics }
import ./lab/pointers { Pointers, StrokePart }
import ./lab/readings { Readings }
import ./lab/sample_film { sample_film }
import ./lab/tour { Tour }
import ./lab/tweezers { Speed }
import ./lab/world { Stage, World }
import ./rules/arrow { Arrow }
import ./rules/grid { Pattern, Site }

part session/stages, session/lasers, session/picture, session/film, session/gestures

// Figures that changed on every frame couldn't be read.
const steps_per_reading = 10

// Every visit begins with the same swarm, which lets the tests know where to look for its atoms.
pub var world = World(1)
pub var readings = Readings(@world)
pub var tour: Tour? = Tour()
pub var speed = Speed.slow

pub fn step() {
  step_tour()
  @world.run_film()
  if @world.playback is some(playback) { @selected_frame = playback.current }
  @world.step(speed: if @tour is none { @speed } else { :slow })
  if @world.steps % steps_per_reading == 0 { @readings = Readings(@world) }
}

// The tour's pictures aren't hers, so none of them carries a drawing on.
fn step_tour() {
  claim if old @tour is none { drawings.open == old drawings.open } else { drawings.open is none }

  if @tour is not none { drawings.close() }
  if edit @tour is some(tour) { tour.step(edit @world) }
}

pub fn set_touring(is_on: Bool) {
  claim @world.playback is none

  @pointers.stop_following()
  @world.stop_film()
  @tour = if is_on { Tour() } else { none }
}

pub fn start_over() {
  claim drawings.open is none and @world.playback is none

  drawings.close()
  @world = World(Random.below(1_000_000))
  set_touring(@tour is not none)
}

// Any change that the visitor makes ends the tour.
fn take_over() { @tour = none }
