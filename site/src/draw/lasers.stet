// The lasers and their beams.
import gpu
import graphics { RenderPass }
import shading {
  Quad, Rgb, Rgba, Vec2, abs, exp, floor, fract, mix, noise, random, rgb, smoothstep, vec2,
}
import ../lab/optics { rail_radius }
import ../lab/world { World }
import ../rules/beam { beam_radius, brightness }
import ./lens { Lens }
import ./palette

const sight_radius: F32 = 20

data Fixture { at: Vec2, direction: Vec2, light: Rgb, seed: F32 }

fn fixtures(world: World) -> List<Fixture> {
  // Each laser is drawn where its beam starts, pointing the way that its flashes push.
  claim result.size == world.optics.lasers.size
  claim every k, laser in world.optics.lasers {
    identical(result[k].at, world.optics.beam_of(laser).source)
      and identical(result[k].direction, world.optics.beam_of(laser).heading.direction())
      and identical(
        result[k].light,
        palette.light_color(world.optics.tuning) * world.power_of(laser),
      )
  }

  optics = world.optics
  List.filled_by(optics.lasers.size, k => {
    laser = optics.lasers[k]
    beam = optics.beam_of(laser)
    light = palette.light_color(optics.tuning) * world.power_of(laser)
    Fixture { at: beam.source, direction: beam.direction, light, seed: F32(k) * 100 }
  })
}

pub fn draw(edit pass: RenderPass, world: World, lens: Lens) {
  all = gpu.Buffer.of(fixtures(world))
  pass.draw_quads(
    all,
    :add,
    fixture => fixture.quad(0, 2 * rail_radius),
    (pixel, fixture) => fixture.beam_color(pixel.position_2d(), lens),
  )
  pass.draw_quads(
    all,
    :alpha,
    fixture => fixture.quad(-14, 4),
    (pixel, fixture) => fixture.housing_color(pixel.position_2d(), lens),
  )
  pass.draw_quads(
    gpu.Buffer.of([world.optics.focus]),
    :add,
    focus => Quad.square(focus, sight_radius + 1),
    (pixel, focus) => sight_color(pixel.position_2d() - focus, lens),
  )
}

// Four arcs mark the place where the beams are aimed.
fn sight_color(offset: Vec2, lens: Lens) -> Rgba {
  outside_ring = abs(offset.length() - sight_radius) - 0.2
  inside_gap = 9 - min(abs(offset.x), abs(offset.y))
  rgb(0.3, 0.36, 0.5).with_alpha(lens.cover(max(outside_ring, inside_gap)) * (1 - lens.closeness))
}

// A stretch of the beam's path, between two distances from the laser.
fn Fixture.quad(self, from: F32, to: F32) -> Quad {
  Quad {
    center: @at + @direction * ((from + to) / 2),
    across: @direction * ((to - from) / 2),
    down: @direction.perpendicular() * beam_radius,
  }
}

// A place as the laser sees it, with x along the beam and y across it.
fn Fixture.local(self, at: Vec2) -> Vec2 {
  vec2((at - @at).dot(@direction), (at - @at).cross(@direction))
}

// A beam is drawn fading as it goes, so that the cloud stands out where all six cross.
fn Fixture.beam_color(self, at: Vec2, lens: Lens) -> Rgba {
  here = @local(at)
  profile = brightness(here.y).powi(4)
  rays = 0.6 + 0.8 * noise(vec2(here.y * 0.45 + @seed, lens.seconds * 0.5))
  haze =
    0.2 * exp(here.x * -0.018) * smoothstep(135, 50, here.x) + 0.15 * exp(here.x * -0.08) + 0.002
  flashes = @flashes(here, lens) * 0.8 * exp(here.x * -0.016)
  light = haze * rays * mix(1, 0.35, lens.closeness) + flashes
  @light.with_alpha(profile * light * smoothstep(2 * rail_radius, 170, here.x))
}

// Short dashes that stream along the beam in lanes, to show which way it shines.
fn Fixture.flashes(self, here: Vec2, lens: Lens) -> F32 {
  lane_width: F32 = 1.3
  luck = random(floor(here.y / lane_width + @seed).to_int_clamped(-1000, 1000))
  phase = fract(here.x / 70 - lens.seconds * (1.2 + luck * 0.5) + luck * 37)
  off_lane = abs(fract(here.y / lane_width) - 0.5) * lane_width
  smoothstep(0.8, 1, phase).powi(2) * lens.cover(off_lane - mix(0.12, 0, lens.closeness))
}

fn Fixture.housing_color(self, at: Vec2, lens: Lens) -> Rgba {
  here = @local(at)
  hood = outside_box(here + vec2(2.4, 0), vec2(1.4, 24), 1.2)
  body = outside_box(here + vec2(7, 0), vec2(2.4, 8), 2)
  outside_metal = min(hood, body)
  outside_glass = max((here + vec2(120, 0)).length() - 122.6, -here.x)
  fins =
    smoothstep(0.2, 0.4, abs(fract(here.y * 0.6) - 0.5)) * lens.cover(max(-hood, 3 - abs(here.y)))
  metal = rgb(0.05, 0.06, 0.09) * (1 - fins * 0.6 + 2 * smoothstep(-0.8, 0, outside_metal))
  lit_glass = rgb(0.01, 0.025, 0.04) + @light * (0.3 + 2.2 * brightness(here.y).powi(3))
  lamp = lens.cover((here + vec2(7.6, 0)).length() - 1.3)
  lit_glass.mix(metal, lens.cover(outside_metal) - lamp)
    .with_alpha(lens.cover(min(outside_metal, outside_glass)))
}

fn outside_box(at: Vec2, half_size: Vec2, rounding: F32) -> F32 {
  (at.abs() - half_size).max(Vec2.zero()).length() - rounding
}
