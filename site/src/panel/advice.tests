import math
import ../lab/loading { arranging }
import ../lab/world { Stage }

expect on_unlit_lasers_in_cool(Optics()) is none
expect on_tuning(Optics().tuning) is none and on_twist(Optics().twist) is none

expect on_unlit_lasers_in_cool(Optics { lasers: [] })
  == "Every laser is off, so nothing slows the atoms."

expect on_tuning(0)?.starts_with("This close") == true
expect on_twist(-12)?.ends_with("whirlpool.") == true

expect on_cooling(-36, 1400).starts_with("The swarm is cooling.")
expect on_cooling(-36, 300).starts_with("Slide the tuning")
expect on_cooling(-12, 40).ends_with("step 2.")

expect on_catching(900) == "Most atoms are still too fast to catch."
expect on_catching(40) == "Slow atoms are falling into the traps."
expect on_loading(3) is none and on_loading(20) is none
expect on_loading(50)?.ends_with("step 3.") == true

expect on_arranging(200, 0, 0) == "Draw on the grid, or pick a picture."
expect on_arranging(200, 90, 50) == "50 of 90 are in place."
expect on_arranging(200, 230, 200).starts_with("The picture needs 30 more.")

test "unlit lasers come before the tuning, and the tuning before the twist" {
  var world = World(1, atom_count: 0)
  world.enter(each(Stage.cooling, :catching))
  world.optics.twist = 12
  expect advice(world, 40).ends_with("whirlpool.")
  for (tuning, words) in [(-2, "This close"), (10, "Blue light")] {
    world.optics.tuning = F32(tuning)
    expect advice(world, 40).starts_with(words)
  }

  world.optics.lasers[1].is_on = false
  expect advice(world, 40).starts_with("With a laser off")
}

type Degrees = Int where 0 <= it < 360
type Trouble = laser_off | blue_light | resonance | twist

// The square of a sum of pushes, from the angle between each pair of them.
fn add_up_to_too_much(angles: [Degrees]) -> Bool {
  angles.sum(a => angles.sum(b => (F64(a - b) * math.pi / 180.0).cos())) > 1.5 * 1.5
}

test "wherever the lasers stand, the advice changes just if they're lopsided and nothing comes first" (
  angles: [Degrees; 6],
  turns: [Bool; 6],
) {
  set_time_limit(4m)
  for stage in Stage.all {
    for (is_full, microkelvin) in [(false, 40), (false, 300), (false, 1400), (true, 40)] {
      for trouble in [none] + Trouble.all.map(trouble => some(trouble)) {
        var world = arranging(grid.sites().map(_ => is_full))
        world.enter(stage)
        match trouble {
          none => {}
          some(:laser_off) => world.optics.lasers[1].is_on = false
          some(:blue_light) => world.optics.tuning = 10
          some(:resonance) => world.optics.tuning = -2
          some(:twist) => world.optics.twist = 12
        }

        usual = advice(world, F32(microkelvin))

        // Some lasers stay at home, so that the placing is often close to even.
        for k, edit laser in world.optics.lasers {
          if turns[k] { laser.turn_to(angles[k]) }
        }

        is_lopsided =
          add_up_to_too_much(List.filled_by(6, k => if turns[k] { angles[k] } else { 60 * k }))
        comes_first = trouble is not none or stage == :arranging or (stage == :catching and is_full)
        expect advice(world, F32(microkelvin))
          == if is_lopsided and not comes_first {
            "The lasers are lopsided, and push the cloud aside. Spread them out in step 1."
          } else {
            usual
          }
      }
    }
  }
}
