// The words and controls for each stage.
import icons { Icon }
import ../lab/optics { twist_range }
import ../lab/tweezers { Speed }
import ../rules/arrow { Arrow }
import ../rules/grid
import ../rules/slide
import ../session
import ./gallery { Drawings, Gallery }
import ./strip { Strip }
import ./tuner { Tuner }

pub view CoolingControls() {
  live twist = session.world.optics.twist.round().to_int_clamped()

  <p>
    "Light that's tuned to the red is absorbed mostly by atoms that fly toward it, and each flash pushes them back by one unit."
  </p>
  <Tuner/>
  <label>
    "Twist the beams"
    <input
      type="range"
      min={-twist_range}
      max={twist_range}
      value={@twist}
      on.input={session.twist(value)}
    />
  </label>
  <p>
    "Drag in the chamber to aim the beams. Drag a laser along its rail, or tap it to switch it off."
  </p>
  <LaserControls/>
  <TaggedAtom/>
}

view LaserControls() {
  <details>
    <summary>"With a keyboard"</summary>
    <p>
      "Tab to the chamber, and aim with the arrow keys. Laser 1 starts at the right, and the rest follow clockwise."
    </p>
    for index, laser in session.world.optics.lasers key index {
      <div class="laser">
        <label>
          <input
            type="checkbox"
            role="switch"
            checked={laser.is_on}
            on.change={session.switch_laser(index, checked)}
          />
          "Laser {index + 1}"
        </label>
        <input
          type="range"
          aria-label="Angle of laser {index + 1}"
          min="0"
          max="359"
          value={laser.degrees()}
          on.input={session.turn_laser(index, value)}
        />
      </div>
    }
  </details>
}

view TaggedAtom() {
  tag = session.world.tag else return

  <p id="tagged">
    "The ringed atom has absorbed {tag.flashes.with_noun("flash", "flashes")}."
    <br/>
    "Its momentum was {tag.first_momentum.to_fixed(0)} units, and is now {tag.momentum.to_fixed(0)}."
  </p>
}

pub view CatchingControls() {
  if session.world.optics.has_a_laser_off() {
    <button on.click={session.light_every_laser()}>"Light every laser"</button>
  }
  <p>
    "Each ring is a tiny trap of light. When a second atom falls into one, the pair collide and both fly out. So about half of the traps are empty, however long you wait. Atoms that you've already arranged in a picture are shielded."
  </p>
  <Tuner/>
}

pub view ArrangingControls() {
  live wanted = grid.count(session.world.wanted)
  live can_let_spares_go = session.world.can_let_spares_go()
  live is_releasing = session.world.playback?.is_releasing == true

  <p>
    "Draw on the grid, and tweezers of light fill it in. Start a stroke on the picture to rub it out."
  </p>
  <Gallery/>
  <SlideButtons/>
  <div class="row">
    <button disabled={@wanted == 0} on.click={session.ask_for(grid.blank())}>"Clear"</button>
    <button disabled={not @can_let_spares_go} on.click={session.let_spares_go()}>
      if @is_releasing { "Waiting for the largest frame…" } else { "Let the spares go" }
    </button>
  </div>
  <PlayAndSpeed/>
  <Strip/>
  <Drawings/>
  <p>"The tweezers carry spare atoms into your picture, and never pass through a full trap."</p>
  <p>"With a keyboard, tab to the grid, move with the arrow keys, and mark a trap with Space."</p>
}

view SlideButtons() {
  <div class="slides row" role="group" aria-labelledby="slides">
    <span id="slides">"Slide the picture"</span>
    for arrow in Arrow.all {
      <button
        class="icon small"
        aria-label="Slide {arrow.name}"
        disabled={not slide.is_allowed(session.world.wanted, arrow)}
        on.click={session.slide(arrow)}
      >
        <Icon name={icon_of(arrow)}/>
      </button>
    }
  </div>
}

table icon_of(arrow: Arrow) -> icons.Drawing {
  :left  => icons.arrow_left
  :right => icons.arrow_right
  :up    => icons.arrow_up
  :down  => icons.arrow_down
}

view PlayAndSpeed() {
  live is_playing = session.world.playback is not none

  <div class="row">
    <button
      id="play"
      class="primary"
      disabled={not session.can_play}
      on.click={if @is_playing { session.stop() } else { session.play() }}
    >
      if @is_playing { "Stop" } else { "Play" }
    </button>
    <span id="speed" class="end">"Tweezer speed"</span>
    <div class="segmented" role="group" aria-labelledby="speed">
      for speed in Speed.all {
        <button
          class="small"
          aria-pressed={session.speed == speed}
          on.click={session.set_speed(speed)}
        >
          "{speed.ticks_per_step}×"
        </button>
      }
    </div>
  </div>
}
