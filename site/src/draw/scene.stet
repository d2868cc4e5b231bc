// Draws the world from back to front, and then lets its bright parts glow.
import browser
import graphics { Frame, RenderPass, Texture }
import shading { Rgb, Vec2, black, exp, smoothstep, transparent, vec2 }
import ../lab/world { World }
import ../rules/grid { Site }
import ./bench
import ./cursor
import ./lasers
import ./lens { Lens }
import ./palette
import ./routes
import ./swarm
import ./trail
import ./traps

pub fn draw(canvas: HTMLCanvasElement, world: World, cursor_site: Site?) {
  var frame = Frame.new(canvas)
  lens = Lens(world, vec2(F32(frame.width), F32(frame.height)))
  sharp = frame.render_to_texture(frame.width, frame.height, transparent, (edit pass) => {
    draw_lab(edit pass, world, lens)
    if world.stage == :arranging and cursor_site is some(site) {
      cursor.draw(edit pass, site, lens)
    }
  })

  near_glow = blur(edit frame, shrink(edit frame, sharp))
  far_glow = blur(edit frame, shrink(edit frame, near_glow))
  frame.render_to_screen(black, (edit pass) => pass.fill(pixel => {
    glow = near_glow.sample(pixel.uv) * 0.25 + far_glow.sample(pixel.uv) * 0.3
    expose((sharp.sample(pixel.uv) + glow).rgb())
  }))
}

fn draw_lab(edit pass: RenderPass, world: World, lens: Lens) {
  pass.camera = lens.camera
  pass.fill(pixel => bench.color_at(pixel.position_2d(), lens))
  lasers.draw(edit pass, world, lens)
  swarm.draw(edit pass, world.sample.flying, lens)
  if world.tag is some(tag) {
    trail.draw(edit pass, tag.trail, palette.light_color(world.optics.tuning), lens)
  }

  routes.draw(edit pass, world.tweezers, world.sample.held, lens)
  traps.draw(edit pass, world, lens)
}

// A copy that's a quarter as wide. Each of the four samples falls between four pixels, so no speck
// is skipped.
fn shrink(edit frame: Frame, picture: Texture) -> Texture {
  (width, height) = (max(picture.width / 4, 1), max(picture.height / 4, 1))
  frame.render_to_texture(width, height, transparent, (edit pass) => pass.fill(pixel => {
    var sum = black
    for corner in [vec2(-1, -1), vec2(1, -1), vec2(-1, 1), vec2(1, 1)] {
      sum += sample_beside(picture, pixel.uv, corner)
    }

    // Only what's bright is kept, or the thin swarm would turn into a brown fog.
    sum / 4 * smoothstep(0, 2.5, sum.r + sum.g + sum.b)
  }))
}

fn blur(edit frame: Frame, picture: Texture) -> Texture {
  across = smear(edit frame, picture, vec2(1, 0))
  smear(edit frame, across, vec2(0, 1))
}

fn smear(edit frame: Frame, picture: Texture, direction: Vec2) -> Texture {
  frame.render_to_texture(
    picture.width,
    picture.height,
    transparent,
    (edit pass) => pass.fill(pixel => {
      var sum = black, total: F32 = 0
      for k in -4..=4 {
        weight = exp(F32(k * k) * -0.3)
        sum += sample_beside(picture, pixel.uv, direction * (F32(k) * 1.5)) * weight
        total += weight
      }

      sum / total
    }),
  )
}

fn sample_beside(picture: Texture, uv: Vec2, pixels: Vec2) -> Rgb {
  picture.sample(uv + pixels / vec2(F32(picture.width), F32(picture.height))).rgb()
}

// As on film, the shadows deepen, and very bright light of any color fades to white.
fn expose(light: Rgb) -> Rgb {
  (light + (light.r + light.g + light.b) * 0.015).map(amount => (1 - exp(-1.4 * amount)).pow(1.25))
}
