// The film's frames, and the buttons that edit them.
import ../lab/film { Edit }
import ../session
import ./gallery { Thumbnail }

pub view Strip() {
  fn try_sample() {
    session.try_sample()

    // The button that had the focus has gone.
    Window.focus("play")
  }

  <div class="edits">
    for film_edit in Edit.all {
      <button
        class="small"
        disabled={not session.can_edit_film(film_edit)}
        on.click={session.edit_film(film_edit)}
      >
        {film_edit.label}
      </button>
    }
  </div>
  <div id="strip" role="group" aria-label="Your film" class.long={session.frames.size > 12}>
    if session.frames.is_empty() {
      <div class="offer row">
        <span class="muted">"Your film has no frames."</span>
        <button class="small end" on.click={try_sample()}>"Try a sample"</button>
      </div>
    }
    for index, frame in session.frames key index {
      <Thumbnail
        title="Frame {index + 1}"
        pattern={frame}
        is_chosen={session.selected_frame == index}
        on.choose={session.select_frame(index)}
      />
    }
  </div>
}
