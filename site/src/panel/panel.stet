// The words, figures and controls beside the picture.
import ../lab/optics { twist_range }
import ../session
import ./tuner { Tuner }

pub view Panel() {
  <aside class="stack">
    <h1>"Catching Atoms Midair"</h1>
    <Figures/>
    <CoolingControls/>
    <footer class="row">
      <button class="ghost small end" on.click={session.start_over()}>"Start over"</button>
    </footer>
  </aside>
}

view Figures() {
  live microkelvin = session.readings.microkelvin.round().to_int_clamped()

  <dl class="figures">
    <div><dt>"Temperature"</dt><dd id="temperature">"{@microkelvin.with_commas()} µK"</dd></div>
  </dl>
}

view CoolingControls() {
  live twist = session.world.optics.twist.round().to_int_clamped()

  <p>
    "Light that's tuned to the red is absorbed by atoms that fly toward it, and each flash slows them a little."
  </p>
  <Tuner/>
  <label>
    "Twist the beams"
    <input
      type="range"
      min={-twist_range}
      max={twist_range}
      value={@twist}
      on.input={session.twist(value)}
    />
  </label>
  <p>
    "Drag in the chamber to aim the beams. Drag a laser along its rail, or tap it to switch it off."
  </p>
}
