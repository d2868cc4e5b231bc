// Running a film.
part of world

// Returns the place of the frame that has become the picture.
pub fn World.play(edit self, film: Film) -> Size {
  require @stage == :arranging, film.can_play()
  claim result < film.frames.size and @wanted == film.frames[result]
  claim identical(@sample, old @sample)

  // It starts at the first frame if it has the atoms, and otherwise shows its earliest largest one.
  claim if every frame in film.frames { grid.count(frame) <= grid.count(@sample.held) } {
    result == 0
      and not @is_film_short
      and @playback is some(started)
      and started.frames == film.frames
      and started.current == 0
      and started.steps_held == 0
      and not started.is_releasing
  } else {
    result == film.largest() and @is_film_short and @playback is none
  }

  claim if not @is_film_short { @has_queued_any_slide(old self) }

  playback = Playback(film)
  is_short = grid.count(@sample.held) < playback.atoms_needed
  shown = if is_short { film.largest() } else { 0 }
  if not is_short { @glide_toward(film.frames[0]) }
  @ask_for(film.frames[shown])
  if is_short { @is_film_short = true } else { @playback = playback }
  shown
}

// This comes before each step, as the tour does.
pub fn World.run_film(edit self) {
  claim @atom_count() == (old self).atom_count() and @sample.keeps_flying(old @sample)
  claim if old @playback is none { identical(self, old self) }

  spec was_whole = old @tweezers.jobs.is_empty()
    and not (old @tweezers).have_glides_left()
    and every site: Site {
      if (old @wanted)[site] { (old @sample.held)[site] }
    }

  // The film plays on. It goes to the next frame just when this one has been whole for half a
  // second.
  claim if old @playback is some(before) {
    @playback is some(now)
      and now.frames == before.frames
      and if was_whole and before.steps_held + 1 == steps_per_second / 2 {
        now.current == (before.current + 1) % before.frames.size and now.steps_held == 0
      } else {
        now.current == before.current
          and now.steps_held == if was_whole { before.steps_held + 1 } else { 0 }
      }
  }

  // A new frame that's the last one slid by one trap always glides.
  claim if @wanted != old @wanted and slide.between(old @wanted, @wanted) is some(arrow) {
    @tweezers.slides == [tweezers.Slide { picture: old @wanted, arrow }]
  }

  // The spares go just when they're waiting and a largest frame is whole. No other atom is touched.
  claim if old @playback is some(before) and @playback is some(now) {
    if before.is_releasing
        and was_whole
        and every frame in before.frames { grid.count(frame) <= grid.count(old @wanted) } {
      @sample.held == old @wanted and not now.is_releasing
    } else {
      identical(@sample, old @sample)
        and @has_queued_any_slide(old self)
        and now.is_releasing == before.is_releasing
    }
  }

  // The playback is held aside, so that freeing the spares doesn't stop it.
  var playback = @playback.take() else return
  is_whole = @is_whole()
  if playback.is_releasing and is_whole and grid.count(@wanted) == playback.atoms_needed {
    @stop_and_free_spares()
    playback.is_releasing = false
  }

  playback.step(is_whole)

  // The film only moves on from a whole frame, so a slide will find that finished.
  prove playback.frame() == @wanted or @is_whole()
  @glide_toward(playback.frame())
  @wanted = playback.frame()
  @playback = playback
}

// The tweezers are as they were, but that they've been told of a new picture that's the last one
// slid by one trap.
spec fn World.has_queued_any_slide(self, before: World) -> Bool {
  if @wanted != before.wanted and slide.between(before.wanted, @wanted) is some(arrow) {
    @tweezers.have_queued(before.tweezers, before.wanted, arrow, @sample.held)
  } else {
    identical(@tweezers, before.tweezers)
  }
}

// A film's next frame glides in if it's the picture slid by one trap.
fn World.glide_toward(edit self, frame: Pattern) {
  proved require @stage == :arranging

  if frame != @wanted and slide.between(@wanted, frame) is some(arrow) {
    @tweezers.add_slide(@wanted, arrow, @sample.held)
  }
}

pub fn World.stop_film(edit self) { (@playback, @is_film_short) = (none, false) }

// A film never waits for an atom: once the tweezers have done their best, its frame is filled.
pub proof fn a_film_never_stalls(world: World) {
  require world.playback is not none, plan.is_best(world.sample.held, world.wanted)
  claim every site: Site {
    if world.wanted[site] { world.sample.held[site] }
  }
}

// The picture is filled, and the tweezers are at rest.
fn World.is_whole(self) -> Bool {
  @tweezers.jobs.is_empty()
    and not @tweezers.have_glides_left()
    and grid.sites().all(site => @sample.held[site] or not @wanted[site])
}
