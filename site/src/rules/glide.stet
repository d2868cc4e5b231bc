// A glide takes all the atoms of a finished picture one trap along, together. Each goes into a trap
// that's empty, or whose atom is leaving it just as fast.
import ./arrow { Arrow }
import ./grid { Pattern, Site }
import ./sample { Sample }
import ./slide

part spec/glide

// As in a hop, an atom belongs to the trap that it's gliding to. `picture` is the slid one, and
// `atoms` has all that are on the move, including the spares that it pushes along.
pub data Glide { arrow: Arrow, picture: Pattern, atoms: Pattern }

pub fn start(edit sample: Sample, picture: Pattern, arrow: Arrow) -> Glide {
  proved require slide.is_allowed(picture, arrow)
  proved require every site: Site { sample.held[site] or not picture[site] }
  claim sample.total == old sample.total and identical(sample.flying, old sample.flying)
  claim result.arrow == arrow and result.picture == slide.slid(picture, arrow)
  claim result.fits(sample.held) and result.has_moved(old sample.held, sample.held)

  // Every atom of the picture goes, unless its line is packed to the edge.
  claim every site: Site {
    if picture[site] {
      result.leaves(site) or is_packed(site, arrow, old sample.held)
    }
  }

  // A spare goes only if another atom is gliding into its trap.
  claim every site: Site {
    if result.leaves(site) { picture[site] or result.atoms[site] }
  }

  leaving: Pattern = grid.sites().map(
    site => is_pushed(site, arrow, picture, sample.held) and has_room(site, arrow, sample.held)
  )

  // Those in front go first, so each hop finds its trap empty.
  for turn in 0..grid.site_count {
    invariant every site: Site {
      sample.held[site]
        == ((arrow.behind(site) is some(back) and leaving[back] and turn_of(back, arrow) < turn)
          or ((old sample.held)[site] and not (leaving[site] and turn_of(site, arrow) < turn)))
    }

    from = turn_of(turn, arrow)
    if not leaving[from] { continue }
    to = arrow.ahead_of(from) else panic("a glide left the grid")
    if not sample.hop(from, to) { panic("a glide was blocked") }
  }

  // The slid picture isn't blank, since it could be slid back.
  proof slide.the_opposite_slide_gives_it_back(picture, arrow)
  Glide { arrow, picture: slide.slid(picture, arrow), atoms: slide.slid(leaving, arrow) }
}

// Sites take turns from the front, so this also gives the site whose turn it is.
fn turn_of(site: Site, arrow: Arrow) -> Site {
  if arrow is :left | :up { site } else { grid.site_count - 1 - site }
}

// The trap's atom is in the picture, or is ahead of one that is, with no gap between them.
fn is_pushed(site: Site, arrow: Arrow, picture: Pattern, held: Pattern) -> Bool {
  claim result == is_pressed(site, arrow, picture, held)

  var at = site
  while held[at] and not picture[at] {
    decreases room_ahead(at, arrow.opposite())

    at = arrow.behind(at) else return false
  }

  held[at]
}

// This trap is empty, or one ahead of it is.
fn has_room(site: Site, arrow: Arrow, held: Pattern) -> Bool {
  claim result == not is_packed(site, arrow, held)

  var at = site
  while held[at] {
    invariant is_packed(at, arrow, held) == is_packed(site, arrow, held)
    decreases room_ahead(at, arrow)

    at = arrow.ahead_of(at) else return false
  }

  true
}
