// A button for each ready-made picture, with a small copy of it.
import ../lab/pictures { Picture }
import ../rules/grid { Pattern }
import ../session

pub view Gallery() {
  <div class="gallery">
    for picture in Picture.all {
      <Thumbnail title={picture.title} pattern={picture.pattern()}/>
    }
  </div>
}

view Thumbnail(title: Str, pattern: Pattern) {
  live is_chosen = session.world.wanted == pattern

  <button aria-label={title} aria-pressed={@is_chosen} on.click={session.ask_for(pattern)}>
    <svg viewBox="-0.5 -0.5 {grid.side} {grid.side}" aria-hidden="true">
      for site in grid.sites().filter(site => pattern[site]) {
        <circle cx={grid.column(site)} cy={grid.row(site)} r="0.48"/>
      }
    </svg>
  </button>
}
