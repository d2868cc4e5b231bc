// The colors that carry a meaning. None is the true color of sodium light.
import shading { Rgb, rgb, smoothstep }

// Beams are pale when they're in tune with a still atom, and red or blue to either side.
pub fn light_color(tuning: F32) -> Rgb {
  rgb(0.8, 0.4, 0.7)
    .mix(rgb(1, 0.05, 0.2), smoothstep(0, -12, tuning))
    .mix(rgb(1, 0.03, 0.04), smoothstep(-12, -55, tuning))
    .mix(rgb(0.08, 0.25, 1.4), smoothstep(0, 14, tuning))
}

// Slow atoms are icy, and fast ones are like embers.
pub fn atom_color(speed: F32) -> Rgb {
  rgb(0.08, 0.55, 1.1)
    .mix(rgb(0.3, 0.95, 0.75), smoothstep(3, 12, speed))
    .mix(rgb(1.1, 0.7, 0.16), smoothstep(11, 22, speed))
    .mix(rgb(1.3, 0.25, 0.04), smoothstep(22, 48, speed))
}

pub const trap = rgb(0.45, 0.3, 1.1)
pub const spare = rgb(0.06, 0.7, 0.85)
pub const picture = rgb(1.5, 0.72, 0.14)
pub const tweezer = rgb(2, 0.35, 1.7)
pub const collision = rgb(1.6, 0.5, 0.15)
