// A glide takes all the atoms of a finished picture one trap along, together. Each goes into a trap
// that's empty, or whose atom is leaving it just as fast.
import ./arrow { Arrow }
import ./grid { Pattern, Site }
import ./sample { Sample }
import ./slide

// As in a hop, an atom belongs to the trap that it's gliding to. `picture` is the slid one, and
// `atoms` has all that are on the move, including the spares that it pushes along.
pub data Glide { arrow: Arrow, picture: Pattern, atoms: Pattern }

pub fn start(edit sample: Sample, picture: Pattern, arrow: Arrow) -> Glide {
  leaving: Pattern = grid.sites().map(
    site => is_pushed(site, arrow, picture, sample.held) and has_room(site, arrow, sample.held)
  )

  // Those in front go first, so each hop finds its trap empty.
  for turn in 0..grid.site_count {
    from = if arrow is :left | :up { turn } else { grid.site_count - 1 - turn }
    if not leaving[from] { continue }
    to = arrow.ahead_of(from) else panic("a glide left the grid")
    if not sample.hop(from, to) { panic("a glide was blocked") }
  }

  Glide { arrow, picture: slide.slid(picture, arrow), atoms: slide.slid(leaving, arrow) }
}

// The trap's atom is in the picture, or is ahead of one that is, with no gap between them.
fn is_pushed(site: Site, arrow: Arrow, picture: Pattern, held: Pattern) -> Bool {
  held[site]
    and (picture[site]
      or (arrow.behind(site) is some(back) and is_pushed(back, arrow, picture, held)))
}

// There's an empty trap somewhere ahead.
fn has_room(site: Site, arrow: Arrow, held: Pattern) -> Bool {
  arrow.ahead_of(site) is some(next) and (not held[next] or has_room(next, arrow, held))
}
