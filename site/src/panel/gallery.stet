// A button for each ready-made picture and each of the visitor's own, with a small copy of it.
import ../drawings
import ../lab/pictures { Picture }
import ../rules/grid { Pattern }
import ../session

pub view Gallery() {
  <div class="gallery">
    for picture in Picture.all {
      <Choice
        title={picture.title}
        pattern={picture.pattern()}
        on.choose={session.ask_for(picture.pattern())}
      />
    }
  </div>
}

pub view Drawings() {
  if drawings.all.is_empty() { return }

  <div class="row">
    "Your drawings"
    <button
      class="ghost small end"
      disabled={not drawings.all.has(session.world.wanted)}
      on.click={session.forget_drawing()}
    >
      "Forget this one"
    </button>
  </div>
  <div class="gallery">
    for index, drawing in drawings.all key index {
      <Choice
        title="Your drawing {index + 1}"
        pattern={drawing}
        on.choose={session.pick_drawing(index)}
      />
    }
  </div>
}

view Choice(title: Str, pattern: Pattern, on.choose) {
  live is_chosen = session.world.wanted == pattern

  <Thumbnail title={title} pattern={pattern} is_chosen={@is_chosen} on.choose={on.choose()}/>
}

pub view Thumbnail(title: Str, pattern: Pattern, is_chosen: Bool, on.choose) {
  <button class="thumbnail" aria-label={title} aria-pressed={is_chosen} on.click={on.choose()}>
    <svg viewBox="-0.5 -0.5 {grid.side} {grid.side}" aria-hidden="true">
      for site in grid.sites().filter(site => pattern[site]) {
        <circle cx={grid.column(site)} cy={grid.row(site)} r="0.48"/>
      }
    </svg>
  </button>
}
