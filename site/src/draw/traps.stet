// The grid of traps, the atoms that they hold, and the sparks of catches and collisions.
import gpu
import graphics { RenderPass }
import shading { Quad, Rgb, Rgba, Vec2, abs, exp, noise, rgb, smoothstep, vec2 }
import ../lab/catching { trap_radius }
import ../lab/sparks { Cause, Spark }
import ../lab/world { World }
import ../rules/grid
import ./lens { Lens }
import ./palette

const bead_radius: F32 = 1.3
const spark_radius: F32 = 1.3

// A bead is a held atom.
data Bead { at: Vec2, color: Rgb }

pub fn draw(edit pass: RenderPass, world: World, lens: Lens) {
  if lens.closeness == 0 { return }
  pass.draw_quads(
    gpu.Buffer.of(grid.sites().map(grid.place)),
    :add,
    at => Quad.square(at, grid.spacing / 2),
    (pixel, at) => trap_color(pixel.position_2d() - at, lens),
  )
  pass.draw_quads(
    gpu.Buffer.of(beads(world)),
    :add,
    bead => Quad.square(bead.at, bead_radius),
    (pixel, bead) => bead.color_at(pixel.position_2d(), lens),
  )
  pass.draw_quads(
    gpu.Buffer.of(world.sparks),
    :add,
    spark => Quad.square(spark.at, spark_radius),
    (pixel, spark) => spark_color(spark, pixel.position_2d()),
  )
}

fn trap_color(offset: Vec2, lens: Lens) -> Rgba {
  rim = lens.cover(abs(offset.length() - trap_radius) - 0.02)
  well = smoothstep(trap_radius * 1.6, 0, offset.length())
  palette.trap.with_alpha((rim * 0.16 + well * 0.07) * lens.closeness)
}

fn beads(world: World) -> List<Bead> {
  full = grid.sites().filter(site => world.sample.held[site])
  full.map(site => Bead { at: grid.place(site), color: palette.spare })
}

fn Bead.color_at(self, at: Vec2, lens: Lens) -> Rgba {
  distance = (at - @at).length()
  shimmer = 0.75 + 0.5 * noise(@at * 0.8 + vec2(lens.seconds * 1.5, 0))
  core = 4 * exp(distance * distance * -26)
  halo = 0.13 * smoothstep(bead_radius, 0, distance).powi(2)
  (@color * ((core + halo) * shimmer)).opaque()
}

// A ring closes in on a catch, and bursts out of a collision.
fn spark_color(spark: Spark, at: Vec2) -> Rgba {
  (color, spread) = match spark.cause {
    :caught => (palette.spare * (0.5 * spark.age), 1 - spark.age)
    :placed => (palette.picture, spark.age.sqrt())
    :collided => (palette.collision, spark.age.sqrt())
  }

  ring = smoothstep(0.1, 0, abs((at - spark.at).length() - spread * (spark_radius - 0.1)))
  color.with_alpha(ring * (1 - spark.age).powi(2))
}
