// The fingers that are on the picture. Two make a pinch, which lasts until they've all been lifted.
import ../rules/grid { Pattern }
import ./sketchbook { Revision }

// What one press or move did to the picture, and to the saved drawings.
pub data Change { before: Pattern, after: Pattern, revision: Revision }

// `changes` are those that the first finger has made while it was alone.
pub type Fingers {
  down: List<Int> = [],
  changes: List<Change> = [],
  pub readonly are_pinching: Bool = false,
}

pub fn Fingers.new() -> Fingers { Fingers {} }

// Returns the change to take back, if this begins a pinch whose first finger changed just one trap.
pub fn Fingers.put_down(edit self, id: Int) -> Change? {
  claim @down.has(id) and @are_pinching == not (old @down).is_empty()

  @are_pinching = not @down.is_empty()
  @down.push(id)
  [only] = replace(edit @changes, []) else return none
  changed = grid.sites().count(site => only.before[site] != only.after[site])
  if changed == 1 { only } else { none }
}

pub fn Fingers.note(edit self, id: Int, change: Change) {
  if @down.has(id) { @changes.push(change) }
}

pub fn Fingers.lift(edit self, id: Int) {
  claim @are_pinching == (old @are_pinching and any other in old @down { other != id })

  @down.retain(other => other != id)
  if @down.is_empty() { self = Fingers() }
}
