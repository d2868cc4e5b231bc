// Changing the picture. Each way of doing so stops a playing film.
part of world

pub fn World.ask_for(edit self, picture: Pattern) {
  claim identical(self, World { ..old self, wanted: picture, playback: none, is_film_short: false })

  @stop_film()
  @wanted = picture
}

// Adds a site to the picture, or rubs it out.
pub fn World.mark(edit self, site: Site, is_wanted: Bool) {
  claim if @wanted == old @wanted { identical(self, old self) } else { @playback is none }
  claim identical(@tweezers, old @tweezers)

  if @wanted[site] == is_wanted { return }
  @stop_film()
  @wanted[site] = is_wanted
}

pub fn World.slide(edit self, arrow: Arrow) {
  require @stage == :arranging, slide.is_allowed(@wanted, arrow)
  claim @wanted == slide.slid(old @wanted, arrow) and @playback is none
  claim identical(@sample, old @sample)
  claim @tweezers.have_queued(old @tweezers, old @wanted, arrow, @sample.held)

  @tweezers.add_slide(@wanted, arrow, @sample.held)
  @ask_for(slide.slid(@wanted, arrow))
}
