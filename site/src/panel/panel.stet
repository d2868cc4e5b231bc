// The words, figures and controls beside the picture.
import widgets/dialog
import widgets/tabs
import ../lab/world { Stage }
import ../rules/grid
import ../session
import ./advice { advice }
import ./controls { ArrangingControls, CatchingControls, CoolingControls }

pub view Panel() {
  live caption: Text =
    session.tour?.act.caption else advice(session.world, session.readings.microkelvin)

  <aside>
    <div class="contents stack">
      <h1>"Catching Atoms Midair"</h1>
      <Figures/>
      <p id="advice">{@caption}</p>
      <tabs.Tabs
        id="stages"
        aria-label="Stages"
        items={Stage.all}
        selected={session.world.stage}
        on.select={session.choose(value)}
      >
        view label(stage) { {stage.label} }
      </tabs.Tabs>
      <tabs.Panel id="stages" class="stack">
        match session.world.stage {
          :cooling => <CoolingControls/>
          :catching => <CatchingControls/>
          :arranging => <ArrangingControls/>
        }
      </tabs.Panel>
    </div>
    <footer class="row">
      <label>
        <input
          type="checkbox"
          role="switch"
          checked={session.tour is not none}
          on.change={session.set_touring(checked)}
        />
        "Run by itself"
      </label>
      <button class="ghost small end" on.click={session.start_over()}>"Start over"</button>
    </footer>
  </aside>
  if session.is_asking_to_cool { <CoolingQuestion/> }
}

// The experiment goes on behind the question, so its count follows the traps.
view CoolingQuestion() {
  live loss = session.world.loss_by_cooling()

  fn answer(lets_them_go: Bool) {
    if lets_them_go { session.let_them_go() } else { session.stay() }

    // The dialog would give the focus back to the tab that had it, which may not be selected.
    Window.focus_match("[role=tab][aria-selected=true]", 0)
  }

  <dialog.AlertDialog
    class="confirm"
    aria-labelledby="question"
    aria-describedby="loss"
    on.close={answer(false)}
  >
    <h2 id="question">"Go back to Cool?"</h2>
    <p id="loss">
      match @loss {
        :picture(atoms) => "{atoms.with_noun("atom", "atoms")} of your picture would be let go."
        :film(
          atoms
        ) => "Your film would stop, and {atoms.with_noun("atom", "atoms")} would be let go."
      }
    </p>
    <div class="confirm-buttons">
      <button autofocus on.click={answer(false)}>"Stay"</button>
      <button class="danger" on.click={answer(true)}>"Let them go"</button>
    </div>
  </dialog.AlertDialog>
}

view Figures() {
  live microkelvin = session.readings.microkelvin.round().to_int_clamped()
  live flying = session.world.sample.flying.size
  live trapped = grid.count(session.world.sample.held)

  <dl class="figures">
    <div><dt>"Temperature"</dt><dd id="temperature">"{@microkelvin.with_commas()} µK"</dd></div>
    <div><dt>"Flying"</dt><dd id="flying">{@flying.with_commas()}</dd></div>
    <div><dt>"Trapped"</dt><dd id="trapped">{@trapped}</dd></div>
  </dl>
}
