// A beam of light, which is brightest along its axis.
import shading { Vec2, saturate }
import ./heading { Heading }

pub const beam_radius: F32 = 30

pub type Beam {
  pub readonly source: Vec2,
  pub readonly heading: Heading,
  pub readonly direction: Vec2,
}
  // A beam is drawn along its `direction`, and pushes along its `heading`.
  claim identical(@direction, @heading.direction())

pub fn Beam.new(source: Vec2, heading: Heading) -> Beam {
  Beam { source, heading, direction: heading.direction() }
}

pub fn Beam.brightness_at(self, at: Vec2) -> F32 {
  // The claims about flashes take any brightness to mean that an atom is in the beam.
  spec off_axis = (at - @source).cross(@direction).abs()
  claim if off_axis >= beam_radius { result == 0 }
  claim if off_axis <= 0.99 * beam_radius { result > 0 }

  brightness((at - @source).cross(@direction))
}

// A beam's brightness at this distance from its axis, from 0 to 1.
pub fn brightness(off_axis: F32) -> F32 {
  toward_edge = off_axis / beam_radius
  saturate(1 - toward_edge * toward_edge)
}
