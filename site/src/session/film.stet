// The saved film, its strip and "Play".
part of session

live film = storage.slot("film", Film {}, on.outside_change: follow_other_tab())
pub live frames = @film.value.frames
pub live can_play = @film.value.can_play()
pub var selected_frame: Size? = none

pub fn select_frame(index: Size) {
  claim drawings.open is none

  ask_for(@frames[index])
  @selected_frame = index
}

pub fn can_edit_film(film_edit: Edit) -> Bool {
  @film.value.allows(film_edit, @selected_frame, @world.wanted)
}

pub fn edit_film(film_edit: Edit) {
  claim @world.playback is none

  take_over()
  (selected, picture) = (@selected_frame, copy @world.wanted)
  @selected_frame = @film.change(it => it.apply(film_edit, selected, picture))
  @world.stop_film()
}

pub fn try_sample() {
  take_over()

  // Another tab may just have begun a film.
  @film.change(it => if it.frames.is_empty() { it = sample_film })
}

// The selected place might now hold a frame that she never chose.
fn follow_other_tab() {
  @world.stop_film()
  @selected_frame = none
}

pub fn play() {
  claim drawings.open is none

  begin_new_picture()
  @selected_frame = @world.play(@film.value)
}

pub fn stop() {
  claim @world.playback is none and @world.wanted == old @world.wanted
  claim identical(@world.sample, old @world.sample)
    and identical(@world.tweezers, old @world.tweezers)

  @world.stop_film()
}
