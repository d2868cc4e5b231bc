// Which trapped atoms are the picture's, and so the visitor's own. Every other one is a spare.
//
// `is_arranged` is the one answer. Those atoms are drawn in gold, Catch shields them, and Cool asks
// before it lets them go. The other words here only say where they are, or what's done with them.
// - They're usually the *placed* atoms, which stand in the picture's traps.
// - A slide moves the picture ahead of its atoms. Until their glides are over, they're the atoms
//   that are gliding or about to, wherever the picture has gone.
// - A catch that cuts those glides short leaves them *stranded*, and they stay hers until it ends.
// - A catch keeps them *shielded*, along with any that may be on their way to being hers.
part of world

pub fn World.is_arranged(self, site: Site) -> Bool {
  if @stranded is some(atoms) { return atoms[site] }
  if not @tweezers.have_glides_left() { return @is_placed(site) }
  (@tweezers.glide is some(moving) and moving.picture[site])
    or (@tweezers.slides.first() is some(next) and next.picture[site])
}

fn World.is_placed(self, site: Site) -> Bool { @wanted[site] and @sample.held[site] }

// How far the picture has been filled, where it now stands.
pub fn World.placed(self) -> Int { grid.sites().count(site => @is_placed(site)) }

// A catch ends the glides, so it has to remember whose atoms they were.
fn World.atoms_to_strand(self) -> Pattern? {
  if not @tweezers.have_glides_left() { return none }
  grid.sites().map(site => @is_arranged(site))
}

// Without a shield, no picture could ever have much more than half of the traps.
fn World.atoms_to_shield(self) -> Pattern {
  grid.sites().map(site => {
    @sample.held[site] and (@is_arranged(site) or @is_placed(site) or @is_on_the_move(site))
  })
}

// A tweezer has hold of this site's atom, or a glide is taking it along, perhaps as a spare.
fn World.is_on_the_move(self, site: Site) -> Bool {
  @tweezers.jobs.any(job => job.came_from is not none and job.route[0] == site)
    or (@tweezers.glide is some(moving) and moving.atoms[site])
}

// What going back to Cool would cost, since that empties every trap.
pub type Loss = picture(atoms: Int) | film(atoms: Int)

// A playing film's next frames may need any of the trapped atoms, so they all count.
pub fn World.loss_by_cooling(self) -> Loss {
  if @playback is not none { return :film(grid.count(@sample.held)) }
  :picture(grid.sites().count(site => @is_arranged(site)))
}

// Cool asks just when she has something to lose. The tour's picture isn't hers.
pub fn Loss.needs_asking(self, is_touring: Bool) -> Bool {
  match self {
    :picture(atoms) => atoms > 0 and not is_touring
    :film(_) => true
  }
}
