// The pictures that a visitor has drawn, ending with the one that she drew on last.
import json { Json }
import ../rules/grid { Pattern }
import ./pictures { Picture }

const ready_made: List<Pattern> = Picture.all.map(picture => picture.pattern())

pub data Sketchbook { drawings: List<Pattern> = [] }
Sketchbook is Json

// Stands for one drawing, which keeps no fixed place while another tab is drawing. `copies` counts
// the drawings that look like it, and `rank` those of them that come before it.
pub type Bookmark { pub readonly picture: Pattern, copies: Int, rank: Int }

pub fn Sketchbook.bookmark(self, place: Size) -> Bookmark {
  require place < @drawings.size
  claim result.picture == @drawings[place] and @find(result) == place

  picture = @drawings[place]
  Bookmark {
    picture,
    copies: @copies_before(@drawings.size, picture),
    rank: @copies_before(place, picture),
  }
}

// Once a copy has come or gone, there's no telling which was meant, so this finds none.
pub fn Sketchbook.find(self, bookmark: Bookmark) -> Size? {
  claim if result is some(place) { @drawings.get(place) == bookmark.picture }
  claim every place, drawing in @drawings {
    if drawing == bookmark.picture
        and @copies_before(@drawings.size, drawing) == bookmark.copies
        and @copies_before(place, drawing) == bookmark.rank {
      result == place
    }
  }

  if @copies_before(@drawings.size, bookmark.picture) != bookmark.copies { return none }
  for place, drawing in @drawings {
    if drawing == bookmark.picture and @copies_before(place, drawing) == bookmark.rank {
      return place
    }
  }

  none
}

fn Sketchbook.copies_before(self, place: Size, picture: Pattern) -> Int {
  proved require place <= @drawings.size

  @drawings[..place].count(drawing => drawing == picture)
}

// `replaced` is the drawing that a stroke took out, and its place. `saved` is the one that it put
// in.
pub data Revision { replaced: (Size, Pattern)? = none, saved: Bookmark? = none }

// A stroke has made this picture. It replaces the drawing that's open, if any is, and otherwise
// begins a new one.
pub fn Sketchbook.revise(edit self, open: Bookmark?, picture: Pattern) -> Revision {
  spec was = old @drawings
  spec others = if open is some(bookmark) and (old self).find(bookmark) is some(place) {
    was[..place] + was[place + 1..]
  } else {
    was
  }

  claim if is_original(picture) {
    @drawings == others + [picture] and result.saved is some(saved) and @find(saved) == others.size
  } else {
    @drawings == others and result.saved is none
  }

  // Whatever is open, a drawing that looks different from it is never lost.
  claim every drawing in was { drawing == open?.picture or @drawings.has(drawing) }

  replaced = @take_out(open)
  if not is_original(picture) { return Revision { replaced } }
  @drawings.push(picture)
  Revision { replaced, saved: @bookmark(@drawings.size - 1) }
}

// Returns the drawing that's been put back.
pub fn Sketchbook.take_back(edit self, revision: Revision) -> Bookmark? {
  claim every drawing in old @drawings {
    drawing == revision.saved?.picture or @drawings.has(drawing)
  }

  _ = @take_out(revision.saved)
  (old_place, drawing) = try revision.replaced

  // Another tab may have forgotten some drawings meanwhile.
  place = min(old_place, @drawings.size)
  @drawings.insert(place, drawing)
  @bookmark(place)
}

fn Sketchbook.take_out(edit self, bookmark: Bookmark?) -> (Size, Pattern)? {
  place = try @find(try bookmark)
  (place, @drawings.remove(place))
}

// Only the proof below uses this. A claim can't call a method that edits, so this makes both calls
// on a copy.
fn revised_and_taken_back(
  take sketchbook: Sketchbook,
  open: Bookmark?,
  picture: Pattern,
) -> (Sketchbook, Bookmark?) {
  reopened = sketchbook.take_back(sketchbook.revise(open, picture))
  (sketchbook, reopened)
}

// Every drawing is back in its place, and the same one is open.
pub proof fn taking_back_leaves_no_trace(before: Sketchbook, open: Bookmark?, picture: Pattern) {
  spec undone = revised_and_taken_back(before, open, picture)
  spec (after, reopened) = (undone.0, undone.1)
  claim after.drawings == before.drawings
  claim if open is some(bookmark) and before.find(bookmark) is some(place) {
    reopened is some(again) and after.find(again) == place
  } else {
    reopened is none
  }
}

// A new drawing may pass through an old one on its way, so this only takes out the newer of the
// two.
pub fn Sketchbook.forget(edit self, picture: Pattern) {
  claim every drawing in old @drawings { drawing == picture or @drawings.has(drawing) }

  index = @drawings.find_last_where(drawing => drawing == picture) else return
  _ = @drawings.remove(index)
}

fn is_original(picture: Pattern) -> Bool { picture.has(true) and not ready_made.has(picture) }
