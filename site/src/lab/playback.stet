// How far a playing film has got.
import ../rules/grid
import ./film { Film, Frame }
import ./world { steps_per_second }

const hold_steps = steps_per_second / 2

// `atoms_needed` is the size of the largest frame. `steps_held` counts the steps for which the
// current frame has been whole. `is_releasing` says that the spares are waiting to go.
pub type Playback {
  pub readonly frames: List<Frame>,
  pub readonly atoms_needed: Int,
  pub readonly current: Size = 0,
  pub readonly steps_held: Int = 0,
  pub is_releasing: Bool = false,
}
  claim @current < @frames.size and 0 <= @steps_held < hold_steps
  claim every frame in @frames { grid.count(frame) <= @atoms_needed }
  claim any frame in @frames { grid.count(frame) == @atoms_needed }

pub fn Playback.new(film: Film) -> Playback {
  proved require film.can_play()

  Playback { frames: film.frames, atoms_needed: grid.count(film.frames[film.largest()]) }
}

pub fn Playback.frame(self) -> read Frame { @frames[@current] }

pub fn Playback.step(edit self, is_whole: Bool) {
  if is_whole and @steps_held + 1 == hold_steps {
    (@current, @steps_held) = ((@current + 1) % @frames.size, 0)
  } else {
    @steps_held = if is_whole { @steps_held + 1 } else { 0 }
  }
}
