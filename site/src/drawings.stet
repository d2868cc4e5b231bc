// The visitor's saved drawings, and which of them a stroke may change.
import storage
import ./lab/sketchbook { Bookmark, Revision, Sketchbook }
import ./rules/grid { Pattern }

live sketchbook = storage.slot("sketchbook", Sketchbook {}, on.outside_change: follow_other_tab())
pub live all = @sketchbook.value.drawings

// The drawing that she picked or is drawing. While there's none, a stroke begins a new one.
pub var open: Bookmark? = none

pub fn pick(place: Size) { @open = @sketchbook.value.bookmark(place) }

pub fn close() { @open = none }

// A stroke has made this picture, which replaces the open drawing.
pub fn save(picture: Pattern) -> Revision {
  bookmark = copy @open
  revision = @sketchbook.change(it => it.revise(bookmark, picture))
  @open = revision.saved
  revision
}

pub fn take_back(revision: Revision) { @open = @sketchbook.change(it => it.take_back(revision)) }

pub fn forget(picture: Pattern) {
  @sketchbook.change(it => it.forget(picture))
  close()
}

// If another tab has taken her drawing away, one that it draws later mustn't pass for it.
fn follow_other_tab() {
  if @open is some(bookmark) and @sketchbook.value.find(bookmark) is none { close() }
}
