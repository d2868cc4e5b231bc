// The pointers that are down on the picture: which one the hand follows, and whether they pinch.
import ../rules/grid { Pattern }
import ./sketchbook { Revision }

// What one press or move did to the picture, and to the saved drawings.
pub data StrokePart { before: Pattern, after: Pattern, revision: Revision }

pub type Pointers {
  // The pointer that came down last, unless the page has moved on from what it pressed.
  pub readonly followed: Int? = none,
  // The fingers that are down. A mouse or a pen doesn't count.
  fingers: List<Int> = [],
  // Two fingers make a pinch, which lasts until they've all been lifted.
  pub readonly are_pinching: Bool = false,
  // What the first finger has drawn while it was alone.
  stroke: List<StrokePart> = [],
}

pub fn Pointers.new() -> Pointers { Pointers {} }

// Returns what to take back, if this begins a pinch whose first finger only slipped.
pub fn Pointers.put_down(edit self, id: Int, is_finger: Bool) -> StrokePart? {
  claim @followed == id
  claim if is_finger {
    @fingers.has(id) and @are_pinching == not (old @fingers).is_empty()
  }

  @followed = id
  if not is_finger { return none }
  @are_pinching = not @fingers.is_empty()
  @fingers.push(id)
  slip = slip_in(@stroke)

  // The stroke is over, so a third finger finds nothing to take back.
  @stroke.clear()
  slip
}

// A stroke that changed just one trap, and just once, was only a finger landing for a pinch.
fn slip_in(stroke: [StrokePart]) -> StrokePart? {
  if stroke.size != 1 { return none }
  part = stroke[0]
  changed = grid.sites().count(site => part.before[site] != part.after[site])
  if changed == 1 { part } else { none }
}

pub fn Pointers.note(edit self, id: Int, part: StrokePart) {
  if @fingers.has(id) { @stroke.push(part) }
}

// Whatever is still down does nothing more, though its fingers still count toward a pinch.
pub fn Pointers.stop_following(edit self) { @followed = none }

pub fn Pointers.lift(edit self, id: Int) {
  claim @are_pinching == (old @are_pinching and any other in old @fingers { other != id })

  if @followed == id { @stop_following() }
  @fingers.retain(other => other != id)
  if @fingers.is_empty() { (@are_pinching, @stroke) = (false, []) }
}
