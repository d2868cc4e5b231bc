// Chooses the part of the laboratory that the picture shows.
import shading { Camera2d, Vec2, smoothstep }
import ../lab/world { World, steps_per_second }

const wide_reach: F32 = 132
const close_reach: F32 = 20

// Shaders get the time within this many steps, since an F32 is too coarse for a long visit.
const clock_period = 3600 * steps_per_second

// `pixel` is the width of one pixel, in the chamber's units. `closeness` runs from 0, for the whole
// chamber, to 1 for the traps.
pub data Lens { camera: Camera2d, pixel: F32, closeness: F32, seconds: F32 }

// `pixels` is the size of the picture.
pub fn Lens.new(world: World, pixels: Vec2) -> Lens {
  closeness = smoothstep(0, 1, world.zoom)
  reach = wide_reach * (close_reach / wide_reach).pow(closeness)
  pixel = 2 * reach / max(min(pixels.x, pixels.y), 1)
  Lens {
    camera: Camera2d { top_left: pixels * pixel * -0.5, size: pixels * pixel },
    pixel,
    closeness,
    seconds: F32(world.steps % clock_period) / F32(steps_per_second),
  }
}

// How much of a pixel a shape covers, given the distance outside its outline.
pub fn Lens.cover(self, outside: F32) -> F32 { smoothstep(@pixel * 0.7, @pixel * -0.7, outside) }
