// What the pointers and keys do on the canvas.
part of session

var hand = Hand()
pub live cursor = @hand.cursor
var pointers = Pointers()

pub fn press_key(event: KeyEvent) {
  // These belong to the browser, as Alt and Left does.
  if event.alt or event.ctrl or event.meta { return }
  if Arrow.all.first_where(arrow => arrow.key == event.key) is some(arrow) {
    use_hand((edit hand, edit world) => hand.nudge(edit world, arrow))
  } else if event.key == " " {
    if not event.repeat {
      _ = draw_by((edit hand, edit world) => hand.mark(edit world))
    }
  } else {
    return
  }

  take_over()
  event.prevent_default()
}

pub fn press(event: PointerEvent) {
  if event.button != 0 { return }
  take_over()
  slip = @pointers.put_down(event.id, event.touch)
  if is_pinching() {
    @pointers.stop_following()
    if slip is some(part) { take_back(part) }
    return
  }

  at = place_of(event)
  drawn = draw_by((edit hand, edit world) => hand.press(edit world, at))
  if drawn is some(part) { @pointers.note(event.id, part) }
}

pub fn drag(event: PointerEvent) {
  if @pointers.followed != event.id { return }
  at = place_of(event)
  drawn = draw_by((edit hand, edit world) => hand.drag(edit world, at))
  if drawn is some(part) { @pointers.note(event.id, part) }
}

pub fn lift(event: PointerEvent) {
  was_followed = @pointers.followed == event.id
  @pointers.lift(event.id)
  if was_followed { use_hand((edit hand, edit world) => hand.lift(edit world)) }
}

// A press that the browser takes away isn't a tap.
pub fn cancel(event: PointerEvent) { @pointers.lift(event.id) }

fn place_of(event: PointerEvent) -> Vec2 {
  lens = Lens(@world, vec2(F32(event.width), F32(event.height)))
  lens.camera.top_left + vec2(F32(event.x), F32(event.y)) * lens.pixel
}

// In Cool, a second finger just takes over from the first.
fn is_pinching() -> Bool { @world.stage == :arranging and @pointers.are_pinching }

// No gesture may do anything during Catch, or during a pinch in Arrange.
spec fn must_be_still(world: World, pointers: Pointers) -> Bool {
  world.stage == :catching or (world.stage == :arranging and pointers.are_pinching)
}

// Every gesture comes through here.
fn use_hand(gesture: fn(edit Hand, edit World)) {
  claim if must_be_still(old @world, old @pointers) { identical(@world, old @world) }

  if not is_pinching() { gesture(edit @hand, edit @world) }
}

// Whatever a gesture draws is saved at once, so nothing that replaces the picture can lose it.
fn draw_by(gesture: fn(edit Hand, edit World)) -> StrokePart? {
  claim if must_be_still(old @world, old @pointers) {
    identical(@world, old @world) and drawings.open == old drawings.open
  }

  before = copy @world.wanted
  use_hand(gesture)
  after = copy @world.wanted
  if after == before { return none }
  StrokePart { before, after, revision: drawings.save(after) }
}

// It's too late for this once anything else has changed or set the picture.
fn take_back(part: StrokePart) {
  if @world.wanted != part.after or drawings.open != part.revision.saved { return }
  ask_for(part.before)
  drawings.take_back(part.revision)
}
