// Choosing a stage, and the question that Cool may ask first.
part of session

pub var is_asking_to_cool = false

// Cooling lets every atom go, so it waits for an answer if that would be a loss to her.
pub fn choose(stage: Stage) {
  spec before = old @world
  spec is_her_picture = old @tour is none
  spec is_playing = before.playback is not none
  spec is_ahead_of_its_atoms = before.tweezers.have_glides_left() or before.stranded is not none
  spec holds_an_atom = any site: Site { before.wanted[site] and before.sample.held[site] }

  // Choosing a stage never frees an atom of her own picture, wherever that atom stands.
  claim every site: Site {
    if is_her_picture and before.is_arranged(site) {
      @world.sample.held[site] == before.sample.held[site]
    }
  }

  // Nor any atom at all, while a film plays or her picture is ahead of its atoms.
  claim if is_playing or (is_her_picture and is_ahead_of_its_atoms) {
    identical(@world.sample, before.sample)
  }

  // It asks only if one would have gone, and otherwise goes at once.
  spec would_lose = is_playing or (is_her_picture and (holds_an_atom or is_ahead_of_its_atoms))
  claim if stage == :cooling and would_lose {
    @is_asking_to_cool and identical(@world, before)
  } else {
    @world.stage == stage and @tour is none and @is_asking_to_cool == old @is_asking_to_cool
  }

  claim drawings.open == old drawings.open

  if stage == :cooling and @world.loss_by_cooling().needs_asking(@tour is not none) {
    @pointers.stop_following()
    @is_asking_to_cool = true
  } else {
    enter(stage)
  }
}

pub fn stay() {
  claim identical(@world, old @world) and drawings.open == old drawings.open

  @is_asking_to_cool = false
}

pub fn let_them_go() {
  @is_asking_to_cool = false
  enter(:cooling)
}

fn enter(stage: Stage) {
  take_over()
  @pointers.stop_following()
  @world.enter(stage)
}
