// The tuning slider, under a chart of the atoms' speeds on the same scale. The band of light on the
// chart shows which atoms the beams can reach.
import ../lab/cooling
import ../lab/optics { tuning_range }
import ../lab/readings { band_width, middle_of_band }
import ../session

const chart_height: F32 = 32

pub view Tuner() {
  live tuning = session.world.optics.tuning.round().to_int_clamped()
  live spectrum = session.readings.spectrum
  live tallest = max(@spectrum.max() else 0, 250)

  <div class="tuner" class.blue={@tuning > 0}>
    <label for="tuning">"Tuning"</label>
    <span class="setting">{describe(@tuning)}</span>
    <svg viewBox="-61 0 122 {chart_height}" role="img" aria-label="The atoms' speeds along a beam">
      for band, count in @spectrum key band {
        left = middle_of_band(band) - F32(band_width) / 2
        height = (F32(count) / F32(@tallest)).sqrt() * chart_height * 0.95
        response = cooling.response(F32(@tuning) - middle_of_band(band))
        <rect class="beam" x={left} width={band_width} height={chart_height} opacity={response}/>
        <rect class="atoms" x={left + 0.4} y={chart_height - height} width="1.2" height={height}/>
      }
    </svg>
    <input
      id="tuning"
      type="range"
      min={-tuning_range}
      max={tuning_range}
      value={@tuning}
      on.input={session.tune(value)}
    />
    <small>"← flying toward a beam"</small>
    <small>"flying away →"</small>
  </div>
}

fn describe(tuning: Int) -> Text {
  if tuning == 0 { return "on resonance" }
  if tuning < 0 { "{-tuning} to the red" } else { "{tuning} to the blue" }
}
