// What a visitor's pointer and keys do to the world. Places are in the chamber's units.
import shading { Vec2, vec2 }
import ../rules/arrow { Arrow }
import ../rules/chamber
import ../rules/grid { Site }
import ./world { World }

const laser_reach: F32 = 26

// A press that moves less than this is a tap.
const tap_slack: F32 = 4

// How far an arrow key moves the beams' aim.
const aim_step: F32 = 5

type Grip = nothing | focus | tapping(laser: Size) | turning(laser: Size) | brush(marks: Bool)

// `cursor` is the trap that the keys have reached, and is none while the pointer is in use.
pub type Hand { grip: Grip = :nothing, at: Vec2 = Vec2.zero(), pub readonly cursor: Site? = none }

pub fn Hand.new() -> Hand { Hand {} }

// A hand changes the lasers and the picture, and never touches an atom or a shield.
spec fn leaves_atoms_alone(before: World, after: World) -> Bool {
  identical(after.sample, before.sample)
    and after.shielded == before.shielded
    and after.stage == before.stage
}

// During a catch it changes nothing at all, whatever it had hold of. The view is then too close to
// show what a slip had done.
spec fn leaves_a_catch_alone(before: World, after: World) -> Bool {
  if before.stage == :catching { identical(after, before) }
}

pub fn Hand.press(edit self, edit world: World, at: Vec2) {
  claim leaves_atoms_alone(old world, world)
  claim leaves_a_catch_alone(old world, world)

  (@grip, @at, @cursor) = (grip_at(world, at), at, none)
  @drag(edit world, at)
}

fn grip_at(world: World, at: Vec2) -> Grip {
  // A stroke that starts on the picture rubs it out.
  if world.stage == :arranging {
    return :brush(not (grid.site_at(at) is some(site) and world.wanted[site]))
  }

  if chamber.distance_outside(at) < 0 { return :focus }
  distances = world.optics.lasers.map(laser => (laser.place() - at).length())
  nearest = distances.find_min_by(distance => distance) else return :nothing
  if distances[nearest] < laser_reach { :tapping(nearest) } else { :nothing }
}

pub fn Hand.drag(edit self, edit world: World, to: Vec2) {
  claim leaves_atoms_alone(old world, world)
  claim leaves_a_catch_alone(old world, world)

  if world.stage == :catching { return }
  match @grip {
    :nothing => {}
    :focus => world.optics.aim_at(to)
    :brush(marks) => paint(edit world, @at, to, marks)
    :tapping(_) if (to - @at).length() < tap_slack => return
    :tapping(laser) | :turning(laser) => {
      world.optics.lasers[laser].turn_between(@at, to)
      @grip = :turning(laser)
    }
  }

  @at = to
}

// A quick pointer jumps over several traps at a time, so this paints the line between.
fn paint(edit world: World, from: Vec2, to: Vec2, marks: Bool) {
  dabs = ((to - from).max_abs_component() / grid.spacing).ceil().to_int_clamped(1, 1000)
  for dab in 1..=dabs {
    site = grid.site_at(from.mix(to, F32(dab) / F32(dabs))) else continue
    world.mark(site, marks)
  }
}

pub fn Hand.lift(edit self, edit world: World) {
  claim leaves_atoms_alone(old world, world)
  claim leaves_a_catch_alone(old world, world)

  // So there's no drawing to save.
  claim world.wanted == old world.wanted

  if world.stage != :catching and @grip is :tapping(index) {
    edit laser = world.optics.lasers[index]
    laser.is_on = not laser.is_on
  }

  @grip = :nothing
}

// An arrow key moves the beams' aim during cooling, and the cursor during arranging.
pub fn Hand.nudge(edit self, edit world: World, arrow: Arrow) {
  claim leaves_atoms_alone(old world, world)
  claim leaves_a_catch_alone(old world, world)

  // So there's no drawing to save.
  claim world.wanted == old world.wanted

  if world.stage == :arranging {
    from = @cursor else grid.middle
    column = (grid.column(from) + arrow.columns).clamp(0, grid.side - 1)
    row = (grid.row(from) + arrow.rows).clamp(0, grid.side - 1)
    @cursor = row * grid.side + column
  } else if world.stage == :cooling {
    world.optics.aim_at(world.optics.focus + vec2(F32(arrow.columns), F32(arrow.rows)) * aim_step)
  }
}

// Adds the cursor's trap to the picture, or rubs it out.
pub fn Hand.mark(edit self, edit world: World) {
  claim leaves_atoms_alone(old world, world)
  claim leaves_a_catch_alone(old world, world)

  if world.stage != :arranging { return }
  site = @cursor else grid.middle
  @cursor = site
  world.mark(site, not world.wanted[site])
}
