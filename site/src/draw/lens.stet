// Chooses the part of the laboratory that the picture shows.
import shading { Camera2d, Vec2, smoothstep }
import ../lab/world { World, steps_per_second }

const wide_reach: F32 = 132

// Shaders get the time within this many steps, since an F32 is too coarse for a long visit.
const clock_period = 3600 * steps_per_second

// `pixel` is the width of one pixel, in the chamber's units.
pub data Lens { camera: Camera2d, pixel: F32, seconds: F32 }

// `pixels` is the size of the picture.
pub fn Lens.new(world: World, pixels: Vec2) -> Lens {
  pixel = 2 * wide_reach / max(min(pixels.x, pixels.y), 1)
  Lens {
    camera: Camera2d { top_left: pixels * pixel * -0.5, size: pixels * pixel },
    pixel,
    seconds: F32(world.steps % clock_period) / F32(steps_per_second),
  }
}

// How much of a pixel a shape covers, given the distance outside its outline.
pub fn Lens.cover(self, outside: F32) -> F32 { smoothstep(@pixel * 0.7, @pixel * -0.7, outside) }
