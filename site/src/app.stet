// The page steps the world and draws it on each frame.
import browser
import gpu
import graphics
import ./draw/scene
import ./drawings
import ./lab/tour { Tour }
import ./lab/world { World, steps_per_second }
import ./panel/panel { Panel }
import ./panel/strip { Strip }
import ./session

// README.md calls the claims proved, so none may be left to tests.
must be proved

// No control can get around the question that guards her picture. The tour's picture isn't hers.
claim never uses World.enter except [session.choose, session.let_them_go, Tour.step]
claim never uses World.of except [World.new]

// Whatever sets the whole picture closes the open drawing, so the next stroke can't spoil it.
claim before World.ask_for(_, _) { drawings.close called }

// Picking is the only way to open a drawing without saving it. A playing film never opens one.
claim never uses drawings.pick except [session.pick_drawing]

// Only the film's own buttons change its frames.
claim never uses session.edit_film except [Strip]
claim never uses session.try_sample except [Strip]

claim never uses Storage.set except [
  session.edit_film,
  session.try_sample,
  session.draw_by,
  session.take_back,
  session.forget_drawing,
]

const step_ms = 1000.0 / F64(steps_per_second)

var screen: HTMLCanvasElement? = none
var has_gpu: Bool? = none

// A browser may take its GPU away, as after a long sleep. The world isn't kept there, so it carries
// on once there's another.
task find_gpu {
  loop {
    @has_gpu = await gpu.start()
    if @has_gpu == true {
      await gpu.lost()
      @has_gpu = none
    }

    await sleep(2s)
  }
}

task play {
  run while @has_gpu == true and @screen is some(canvas)

  var last_frame = await Window.next_frame(), unspent = step_ms / 4.0
  loop {
    now = await Window.next_frame()

    // Steps are all the same length. A hidden tab gets no frames, so the gap is limited.
    unspent = min(unspent + now - last_frame, 4.25 * step_ms)
    last_frame = now
    while unspent >= step_ms {
      session.step()
      unspent -= step_ms
    }

    graphics.resize_to_display(canvas)
    scene.draw(canvas, session.world, session.cursor)
  }
}

view Page() {
  <main class="dark">
    <Panel/>
    <canvas
      role="application"
      tabindex="0"
      aria-label="Atoms in a vacuum chamber, with six lasers around it"
      data-steps={session.world.steps}
      on.mount={@screen = element}
      on.keydown={session.press_key(event)}
      on.pointerdown={session.press(event)}
      on.pointermove={session.drag(event)}
      on.pointerup={session.lift(event)}
      on.pointercancel={session.cancel(event)}
    ></canvas>
    if @has_gpu == false {
      <p role="alert">"This page needs a browser that has WebGPU."</p>
    }
  </main>
}
