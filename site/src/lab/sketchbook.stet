// The pictures that a visitor has drawn, ending with the one that she drew on last.
import json { Json }
import ../rules/grid { Pattern }
import ./pictures { Picture }

const ready_made: List<Pattern> = Picture.all.map(picture => picture.pattern())

pub data Sketchbook { drawings: List<Pattern> = [] }
Sketchbook is Json

// A stroke has turned one picture into another. That changes a drawing if it was made on one, and
// otherwise begins a new one.
pub fn Sketchbook.revise(edit self, before: Pattern, after: Pattern) {
  claim if is_original(after) { @drawings.has(after) }
  claim every drawing in old @drawings { drawing == before or @drawings.has(drawing) }

  @forget(before)
  if is_original(after) { @drawings.push(after) }
}

// A new drawing may pass through an old one on its way, so this only takes out the newer of the
// two.
pub fn Sketchbook.forget(edit self, picture: Pattern) {
  claim every drawing in old @drawings { drawing == picture or @drawings.has(drawing) }

  index = @drawings.find_last_where(drawing => drawing == picture) else return
  _ = @drawings.remove(index)
}

fn is_original(picture: Pattern) -> Bool { picture.has(true) and not ready_made.has(picture) }
