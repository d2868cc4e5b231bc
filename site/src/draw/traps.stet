// The grid of traps, the atoms that they hold, and the sparks of catches and collisions.
import gpu
import graphics { RenderPass }
import shading { Quad, Rgb, Rgba, Vec2, abs, exp, noise, smoothstep, vec2, white }
import ../lab/catching { trap_radius }
import ../lab/sparks { Spark }
import ../lab/tweezers
import ../lab/world { World }
import ../rules/grid { Site }
import ./lens { Lens }
import ./palette

const bead_radius: F32 = 1.3
const spark_radius: F32 = 1.3

data Trap { at: Vec2, is_wanted: Bool }

// A bead is a held atom.
data Bead { at: Vec2, color: Rgb }

pub fn draw(edit pass: RenderPass, world: World, lens: Lens) {
  if lens.closeness == 0 { return }
  pass.draw_quads(
    gpu.Buffer.of(grid.sites()
      .map(site => Trap { at: grid.place(site), is_wanted: world.wanted[site] })),
    :add,
    trap => Quad.square(trap.at, grid.spacing / 2),
    (pixel, trap) => trap.color_at(pixel.position_2d(), lens),
  )
  pass.draw_quads(
    gpu.Buffer.of(beads(world)),
    :add,
    bead => Quad.square(bead.at, bead_radius),
    (pixel, bead) => bead.color_at(pixel.position_2d(), lens),
  )
  pass.draw_quads(
    gpu.Buffer.of(world.sparks),
    :add,
    spark => Quad.square(spark.at, spark_radius),
    (pixel, spark) => spark_color(spark, pixel.position_2d()),
  )
}

fn Trap.color_at(self, at: Vec2, lens: Lens) -> Rgba {
  distance = (at - @at).length()
  rim = lens.cover(abs(distance - trap_radius) - 0.025)
  well = smoothstep(trap_radius * 1.6, 0, distance)
  color = if @is_wanted {
    palette.picture * (rim * 0.45 + well * 0.03)
  } else {
    palette.trap * (rim * 0.13 + well * 0.05)
  }

  color.with_alpha(lens.closeness)
}

fn beads(world: World) -> List<Bead> {
  // Each held atom is drawn once, whether or not it's being carried.
  claim result.size == grid.count(world.sample.held)

  // The spares are dimmed along with the beams, so that the picture stands out.
  spare = palette.spare * (1 - 0.86 * world.dimming)
  var found: List<Bead?> = grid.sites().map(site => {
    at = world.tweezers.place_in_glide(site) else grid.place(site)
    color = if world.is_arranged(site) { palette.picture } else { spare }
    if world.sample.held[site] { some(Bead { at, color }) } else { none }
  })

  for k, job in world.tweezers.jobs {
    invariant found.size == grid.site_count
      and every site: Site { (found[site] is not none) == world.sample.held[site] }

    at = world.tweezers.place_of(job) else continue
    proof tweezers.a_tweezer_passes_no_full_trap(world.tweezers, world.sample.held, k, job.route[0])
    found[job.route[0]] = Bead { at, color: white }
  }

  found.filter_map(bead => bead)
}

fn Bead.color_at(self, at: Vec2, lens: Lens) -> Rgba {
  distance = (at - @at).length()
  shimmer = 0.75 + 0.5 * noise(@at * 0.8 + vec2(lens.seconds * 1.5, 0))
  core = 4 * exp(distance * distance * -26)
  halo = 0.13 * smoothstep(bead_radius, 0, distance).powi(2)
  (@color * ((core + halo) * shimmer)).opaque()
}

// A ring closes in on a catch, and bursts out of a collision.
fn spark_color(spark: Spark, at: Vec2) -> Rgba {
  (color, spread) = match spark.cause {
    :caught => (palette.spare * (0.5 * spark.age), 1 - spark.age)
    :placed => (palette.picture, spark.age.sqrt())
    :collided => (palette.collision, spark.age.sqrt())
  }

  ring = smoothstep(0.1, 0, abs((at - spark.at).length() - spread * (spark_radius - 0.1)))
  color.with_alpha(ring * (1 - spark.age).powi(2))
}
