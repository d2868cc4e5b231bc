// The page's one world, and the ways in which a visitor changes it.
import shading { Vec2, vec2 }
import storage
import ./draw/lens { Lens }
import ./drawings
import ./lab/film { Edit, Film }
import ./lab/hand { Hand }
import ./lab/optics { Optics }
import ./lab/pointers { Pointers, StrokePart }
import ./lab/readings { Readings }
import ./lab/sample_film { sample_film }
import ./lab/tour { Tour }
import ./lab/tweezers { Speed }
import ./lab/world { Stage, World }
import ./rules/arrow { Arrow }
import ./rules/grid { Pattern, Site }

// Figures that changed on every frame couldn't be read.
const steps_per_reading = 10

// Every visit begins with the same swarm, which lets the tests know where to look for its atoms.
pub var world = World(1)
pub var readings = Readings(@world)
pub var tour: Tour? = Tour()
pub var speed = Speed.slow
pub var is_asking_to_cool = false
var hand = Hand()
pub live cursor = @hand.cursor

live film = storage.slot("film", Film {}, on.outside_change: follow_other_tab())
pub live frames = @film.value.frames
pub live can_play = @film.value.can_play()
pub var selected_frame: Size? = none

var pointers = Pointers()

pub fn step() {
  step_tour()
  @world.run_film()
  if @world.playback is some(playback) { @selected_frame = playback.current }
  @world.step(speed: if @tour is none { @speed } else { :slow })
  if @world.steps % steps_per_reading == 0 { @readings = Readings(@world) }
}

// The tour's pictures aren't hers, so none of them carries a drawing on.
fn step_tour() {
  claim if old @tour is not none { drawings.open is none }

  if @tour is not none { drawings.close() }
  if edit @tour is some(tour) { tour.step(edit @world) }
}

pub fn set_touring(is_on: Bool) {
  claim @world.playback is none

  @pointers.stop_following()
  @world.stop_film()
  @tour = if is_on { Tour() } else { none }
}

pub fn start_over() {
  claim drawings.open is none

  drawings.close()
  @world = World(Random.below(1_000_000))
  set_touring(@tour is not none)
}

// Any change that the visitor makes ends the tour.
fn take_over() { @tour = none }

// Cooling lets every atom go, so it waits for an answer if that would be a loss to her.
pub fn choose(stage: Stage) {
  spec before = old @world
  spec is_her_picture = old @tour is none
  spec is_playing = before.playback is not none
  spec is_ahead_of_its_atoms = before.tweezers.are_sliding() or before.stranded is not none
  spec holds_an_atom = any site: Site { before.wanted[site] and before.sample.held[site] }

  // Choosing a stage never frees an atom of her own picture, wherever that atom stands.
  claim every site: Site {
    if is_her_picture and before.is_arranged(site) {
      @world.sample.held[site] == before.sample.held[site]
    }
  }

  // Nor any atom at all, while a film plays or her picture is ahead of its atoms.
  claim if is_playing or (is_her_picture and is_ahead_of_its_atoms) {
    identical(@world.sample, before.sample)
  }

  // It asks only if one would have gone, and otherwise goes at once.
  spec would_lose = is_playing or (is_her_picture and (holds_an_atom or is_ahead_of_its_atoms))
  claim if stage == :cooling and would_lose {
    @is_asking_to_cool and identical(@world, before)
  } else {
    @world.stage == stage and @tour is none and @is_asking_to_cool == old @is_asking_to_cool
  }

  claim drawings.open == old drawings.open

  if stage == :cooling and @world.loss_by_cooling().needs_asking(@tour is not none) {
    @pointers.stop_following()
    @is_asking_to_cool = true
  } else {
    enter(stage)
  }
}

pub fn stay() {
  claim identical(@world, old @world) and drawings.open == old drawings.open

  @is_asking_to_cool = false
}

pub fn let_them_go() {
  @is_asking_to_cool = false
  enter(:cooling)
}

fn enter(stage: Stage) {
  take_over()
  @pointers.stop_following()
  @world.enter(stage)
}

// Only a stroke carries a drawing on. Anything else closes it, even if the picture stays the same.
fn begin_new_picture() {
  take_over()
  drawings.close()
}

pub fn ask_for(picture: Pattern) {
  claim @world.wanted == picture and drawings.open is none

  begin_new_picture()
  @world.ask_for(picture)
}

pub fn pick_drawing(place: Size) {
  ask_for(drawings.all[place])
  drawings.pick(place)
}

pub fn slide(arrow: Arrow) {
  claim @tour is none and @world.playback is none and @selected_frame == old @selected_frame
  claim drawings.open is none

  // So no frame or drawing changes.
  claim never uses Storage.set

  begin_new_picture()
  @world.slide(arrow)
}

// The picture stays on the grid, so one more stroke would keep it again.
pub fn forget_drawing() { drawings.forget(@world.wanted) }

pub fn select_frame(index: Size) {
  claim drawings.open is none

  ask_for(@frames[index])
  @selected_frame = index
}

pub fn can_edit_film(change: Edit) -> Bool {
  @film.value.allows(change, @selected_frame, @world.wanted)
}

pub fn edit_film(change: Edit) {
  claim @world.playback is none

  take_over()
  (selected, picture) = (@selected_frame, copy @world.wanted)
  @selected_frame = @film.change(it => it.apply(change, selected, picture))
  @world.stop_film()
}

pub fn try_sample() {
  take_over()

  // Another tab may just have begun a film.
  @film.change(it => if it.frames.is_empty() { it = sample_film })
}

// The selected place might now hold a frame that she never chose.
fn follow_other_tab() {
  @world.stop_film()
  @selected_frame = none
}

pub fn play() {
  claim drawings.open is none

  begin_new_picture()
  @selected_frame = @world.play(@film.value)
}

pub fn stop() {
  claim @world.playback is none and @world.wanted == old @world.wanted
  claim identical(@world.sample, old @world.sample)
    and identical(@world.tweezers, old @world.tweezers)

  @world.stop_film()
}

pub fn let_spares_go() {
  take_over()
  @world.let_spares_go()
}

pub fn set_speed(chosen: Speed) {
  take_over()
  @speed = chosen
}

pub fn tune(tuning: Int) {
  take_over()
  @world.optics.tuning = F32(tuning)
}

pub fn twist(amount: Int) {
  take_over()
  @world.optics.twist = F32(amount)
}

pub fn switch_laser(index: Size, is_on: Bool) {
  take_over()
  @world.optics.lasers[index].is_on = is_on
}

// There's no tour for this to end, since the tour lights every laser as it begins.
pub fn light_every_laser() {
  claim @world.optics.lasers.size == old @world.optics.lasers.size
  claim every k, laser in @world.optics.lasers {
    laser.is_on and identical(laser.angle, (old @world).optics.lasers[k].angle)
  }

  claim identical(@world.optics, Optics { ..old @world.optics, lasers: @world.optics.lasers })
  claim identical(@world.sample, old @world.sample) and @world.stage == old @world.stage

  for edit laser in @world.optics.lasers { laser.is_on = true }
}

pub fn turn_laser(index: Size, degrees: Int) {
  take_over()
  @world.optics.lasers[index].turn_to(degrees)
}

pub fn press_key(event: KeyEvent) {
  // These belong to the browser, as Alt and Left does.
  if event.alt or event.ctrl or event.meta { return }
  if Arrow.all.first_where(arrow => arrow.key == event.key) is some(arrow) {
    use_hand((edit hand, edit world) => hand.nudge(edit world, arrow))
  } else if event.key == " " {
    if not event.repeat {
      _ = draw_by((edit hand, edit world) => hand.mark(edit world))
    }
  } else {
    return
  }

  take_over()
  event.prevent_default()
}

pub fn press(event: PointerEvent) {
  if event.button != 0 { return }
  take_over()
  slip = @pointers.put_down(event.id, event.touch)
  if is_pinching() {
    @pointers.stop_following()
    if slip is some(part) { take_back(part) }
    return
  }

  at = place_of(event)
  drawn = draw_by((edit hand, edit world) => hand.press(edit world, at))
  if drawn is some(part) { @pointers.note(event.id, part) }
}

pub fn drag(event: PointerEvent) {
  if @pointers.followed != event.id { return }
  at = place_of(event)
  drawn = draw_by((edit hand, edit world) => hand.drag(edit world, at))
  if drawn is some(part) { @pointers.note(event.id, part) }
}

pub fn lift(event: PointerEvent) {
  was_followed = @pointers.followed == event.id
  @pointers.lift(event.id)
  if was_followed { use_hand((edit hand, edit world) => hand.lift(edit world)) }
}

// A press that the browser takes away isn't a tap.
pub fn cancel(event: PointerEvent) { @pointers.lift(event.id) }

fn place_of(event: PointerEvent) -> Vec2 {
  lens = Lens(@world, vec2(F32(event.width), F32(event.height)))
  lens.camera.top_left + vec2(F32(event.x), F32(event.y)) * lens.pixel
}

// In Cool, a second finger just takes over from the first.
fn is_pinching() -> Bool { @world.stage == :arranging and @pointers.are_pinching }

// No gesture may do anything during Catch, or during a pinch in Arrange.
spec fn must_be_still(world: World, pointers: Pointers) -> Bool {
  world.stage == :catching or (world.stage == :arranging and pointers.are_pinching)
}

// Every gesture comes through here.
fn use_hand(gesture: fn(edit Hand, edit World)) {
  claim if must_be_still(old @world, old @pointers) { identical(@world, old @world) }

  if not is_pinching() { gesture(edit @hand, edit @world) }
}

// Whatever a gesture draws is saved at once, so nothing that replaces the picture can lose it.
fn draw_by(gesture: fn(edit Hand, edit World)) -> StrokePart? {
  claim if must_be_still(old @world, old @pointers) {
    identical(@world, old @world) and drawings.open == old drawings.open
  }

  before = copy @world.wanted
  use_hand(gesture)
  after = copy @world.wanted
  if after == before { return none }
  StrokePart { before, after, revision: drawings.save(after) }
}

// It's too late for this once anything else has changed or set the picture.
fn take_back(part: StrokePart) {
  if @world.wanted != part.after or drawings.open != part.revision.saved { return }
  ask_for(part.before)
  drawings.take_back(part.revision)
}
