// Runs the experiment for someone who's only watching. It has the same controls as a visitor.
import math { pi, tau }
import shading { direction, mix, sin }
import ../rules/grid
import ./cooling
import ./optics { Optics, twist_range }
import ./pictures { Picture }
import ./world { Stage, World, steps_per_second }

// The first act is too short to cool a swarm that a visitor has left hotter than this, so it takes
// a fresh one. The last act only heats a swarm to about 6,000.
const hottest_microkelvin: F32 = 8000

// The acts are played in this order, over and over.
pub table Act | stage: Stage | seconds: Int | caption: Str {
  cool        | :cooling     | 18           | "The tuning slides inward, to slow the fast atoms and then the rest."
  load        | :catching    | 10           | "The traps switch on, and catch atoms at random."
  survey      | :arranging   | 2            | "The beams go off, and the cloud drifts away."
  draw        | :arranging   | 1            | "Tweezers carry spare atoms into the holes of a picture."
  reveal      | :arranging   | 5            | "The spares are let go. Each dot that's left is one atom."
  redraw      | :arranging   | 1            | "The same atoms can make another picture."
  admire      | :arranging   | 5            | "Nothing but light is holding them there."
  gather      | :cooling     | 12           | "The traps switch off, and the beams gather the atoms again."
  steer       | :cooling     | 15           | "The cloud follows the place where the beams cross."
  whirl       | :cooling     | 10           | "Twisted beams spin the cloud into a whirlpool."
  heat        | :cooling     | 6            | "Blue light does the opposite of red, and heats the swarm."
}

pub type Tour { pub readonly act: Act = :cool, steps: Int = 0, pictures_shown: Size = 0 }

pub fn Tour.new() -> Tour { Tour {} }

pub fn Tour.step(edit self, edit world: World) {
  claim world.atom_count() == (old world).atom_count()

  if @steps == 0 {
    @begin_act(edit world)
  } else if not world.tweezers.jobs.is_empty() {
    // An act's time doesn't run while the tweezers are at work.
    return
  }

  @steps += 1
  length = @act.seconds * steps_per_second
  adjust(edit world.optics, @act, F32(@steps) / F32(length))
  if @steps == length {
    (@act, @steps) = (Act.all[(Int(@act) + 1) % Act.all.size], 0)
  }
}

fn Tour.begin_act(edit self, edit world: World) {
  world.enter(@act.stage)
  match @act {
    :cool => {
      if cooling.microkelvin(world.sample.flying) > hottest_microkelvin {
        world = World(world.steps, atom_count: world.sample.flying.size)
      }

      world.optics = Optics()
      world.ask_for(grid.blank())
    }
    :draw | :redraw => {
      world.ask_for(Picture.all[@pictures_shown % Picture.all.size].pattern())
      @pictures_shown += 1
    }
    :reveal | :admire => world.stop_and_free_spares()
    else => {}
  }
}

// `progress` runs from 0 to 1 during the act.
fn adjust(edit optics: Optics, act: Act, progress: F32) {
  match act {
    :cool => optics.tuning = mix(-44, -12, progress.sqrt())
    :steer => optics.aim_at(direction(progress * tau) * (34 * sin(progress * pi).powi(2)))
    :whirl => optics.twist = twist_range * min(progress * 4, 1)
    :heat => (optics.twist, optics.tuning) = (optics.twist * 0.95, mix(4, 24, progress))
    else => {}
  }
}
