// The visitor's flip-book, and the buttons that edit it.
import json { Json }
import ../rules/grid { Pattern }

const most_frames = 24

pub type Frame = Pattern where it.has(true)

pub data Film { frames: List<Frame> = [] } where frames.size <= most_frames
Film is Json

pub fn Film.can_play(self) -> Bool { @frames.size >= 2 }

// The place of the frame that needs the most atoms, or of the earliest if several do.
pub fn Film.largest(self) -> Size {
  proved require @can_play()
  claim result < @frames.size
  claim every frame in @frames { grid.count(frame) <= grid.count(@frames[result]) }
  claim every k in 0..result { grid.count(@frames[k]) < grid.count(@frames[result]) }

  @frames.find_max_by(frame => grid.count(frame)) else panic("the film has no frames")
}

pub table Edit | label: Str {
  add          | "Add frame"
  replace      | "Replace"
  earlier      | "Earlier"
  later        | "Later"
  remove       | "Remove"
}

// `selected` is the place of a frame, counting from 0. Another tab may have taken that frame away.
pub fn Film.allows(self, film_edit: Edit, selected: Size?, picture: Pattern) -> Bool {
  if selected is some(at) and at >= @frames.size { return false }
  match film_edit {
    :add => picture.has(true) and @frames.size < most_frames
    :replace => picture.has(true) and selected is not none
    :earlier => selected is some(at) and at > 0
    :later => selected is some(at) and at + 1 < @frames.size
    :remove => selected is not none
  }
}

// Returns the frame that's selected afterward.
pub fn Film.apply(edit self, film_edit: Edit, selected: Size?, picture: Pattern) -> Size? {
  spec was = old @frames
  claim if not (old self).allows(film_edit, selected, picture) {
    @frames == was and result == selected
  } else if selected is some(at) {
    match film_edit {
      :add => @frames == was[..at + 1] + [picture] + was[at + 1..] and result == at + 1
      :replace => @frames == was.with_item_at(at, picture) and result == at
      :earlier => are_swapped(was, @frames, at - 1) and result == at - 1
      :later => are_swapped(was, @frames, at) and result == at + 1
      :remove => @frames == was[..at] + was[at + 1..]
        and if at + 1 < was.size {
          result == at
        } else if at > 0 {
          result == at - 1
        } else {
          result is none
        }
    }
  } else {
    film_edit == :add and @frames == was + [picture] and result == was.size
  }

  if not @allows(film_edit, selected, picture) { return selected }
  match (film_edit, selected) {
    (:add, _) => {
      at = selected.map(before => before + 1) else @frames.size
      @frames.insert(at, picture)
      at
    }
    (_, none) => none
    (:replace, some(at)) => {
      @frames[at] = picture
      at
    }
    (:earlier, some(at)) => {
      @frames.swap(at, at - 1)
      at - 1
    }
    (:later, some(at)) => {
      @frames.swap(at, at + 1)
      at + 1
    }
    (:remove, some(at)) => {
      _ = @frames.remove(at)
      if @frames.is_empty() { none } else { min(at, @frames.size - 1) }
    }
  }
}

// The frame at `first` has changed places with the next.
spec fn are_swapped(was: [Frame], now: [Frame], first: Int) -> Bool {
  0 <= first < was.size - 1
    and now == was.with_item_at(first, was[first + 1]).with_item_at(first + 1, was[first])
}
