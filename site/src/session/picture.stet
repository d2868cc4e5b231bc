// Arrange's buttons for the picture, the spares and the tweezers.
part of session

// Only a stroke carries a drawing on. Anything else closes it, even if the picture stays the same.
fn begin_new_picture() {
  take_over()
  drawings.close()
}

pub fn ask_for(picture: Pattern) {
  claim @world.wanted == picture and drawings.open is none

  begin_new_picture()
  @world.ask_for(picture)
}

pub fn pick_drawing(place: Size) {
  ask_for(drawings.all[place])
  drawings.pick(place)
}

// The picture stays on the grid, so one more stroke would keep it again.
pub fn forget_drawing() { drawings.forget(@world.wanted) }

pub fn slide(arrow: Arrow) {
  claim @tour is none and @world.playback is none and @selected_frame == old @selected_frame
  claim drawings.open is none

  // So no frame or drawing changes.
  claim never uses Storage.set

  begin_new_picture()
  @world.slide(arrow)
}

pub fn let_spares_go() {
  take_over()
  @world.let_spares_go()
}

pub fn set_speed(chosen: Speed) {
  take_over()
  @speed = chosen
}
