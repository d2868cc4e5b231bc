// What the instruments say about the flying atoms.
import shading { vec2 }
import ./cooling
import ./optics { tuning_range }
import ./world { World }

pub const band_width = 2
const band_count = 61

// `spectrum` counts the atoms by their momentum along the first lit beam. Its bands span the same
// range as the tuning, from flying toward the beam to flying away.
pub data Readings { microkelvin: F32, spectrum: List<Int> }

pub fn Readings.new(world: World) -> Readings {
  axis = world.optics.beams().first()?.direction else vec2(-1, 0)
  var spectrum = List.filled(band_count, 0)
  for atom in world.sample.flying {
    along = atom.momentum.in_units().dot(axis)
    band = ((along + tuning_range) / F32(band_width)).round().to_int_clamped()
    if 0 <= band < band_count { spectrum[band] += 1 }
  }

  Readings { microkelvin: cooling.microkelvin(world.sample.flying), spectrum }
}

pub fn middle_of_band(band: Int) -> F32 { F32(band * band_width) - tuning_range }

test "one red beam thins out the fast atoms that fly toward it" {
  var world = World(1)
  for k, edit laser in world.optics.lasers { laser.is_on = k == 2 }
  for _ in 0..30 { world.step() }
  spectrum = Readings(world).spectrum
  expect middle_of_band(30) == 0
  expect spectrum[..16].sum() < spectrum[45..].sum() * 9 / 10
}
