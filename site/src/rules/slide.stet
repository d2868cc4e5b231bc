// A slide moves a whole picture by one trap.
import ./arrow { Arrow }
import ./grid { Pattern, Site }

pub fn is_allowed(picture: Pattern, arrow: Arrow) -> Bool {
  claim result
    == (picture.has(true) and every site: Site {
      if picture[site] {
        0 <= grid.column(site) + arrow.columns < grid.side
          and 0 <= grid.row(site) + arrow.rows < grid.side
      }
    })

  picture.has(true)
    and grid.sites().all(site => not picture[site] or arrow.ahead_of(site) is not none)
}

pub fn slid(picture: Pattern, arrow: Arrow) -> Pattern {
  grid.sites().map(site => arrow.behind(site) is some(from) and picture[from])
}

// The slide that turns one picture into the other, if there is one.
pub fn between(before: Pattern, after: Pattern) -> Arrow? {
  claim if result is some(arrow) {
    is_allowed(before, arrow) and slid(before, arrow) == after
  } else {
    every arrow: Arrow {
      not is_allowed(before, arrow) or slid(before, arrow) != after
    }
  }

  Arrow.all.first_where(arrow => is_allowed(before, arrow) and slid(before, arrow) == after)
}

// Every dot goes just one trap the arrow's way, and there are no others.
pub proof fn a_slide_keeps_the_shape(picture: Pattern, arrow: Arrow) {
  require is_allowed(picture, arrow)
  claim every from: Site {
    if picture[from] {
      any to: Site { is_shifted(from, to, arrow) and slid(picture, arrow)[to] }
    }
  }

  claim every to: Site {
    if slid(picture, arrow)[to] {
      any from: Site { is_shifted(from, to, arrow) and picture[from] }
    }
  }

  prove every from: Site {
    if picture[from] {
      arrow.ahead_of(from) is some(to) and is_shifted(from, to, arrow) and slid(picture, arrow)[to]
    }
  }
}

spec fn is_shifted(from: Site, to: Site, arrow: Arrow) -> Bool {
  grid.column(to) - grid.column(from) == arrow.columns
    and grid.row(to) - grid.row(from) == arrow.rows
}

pub proof fn the_opposite_slide_gives_it_back(picture: Pattern, arrow: Arrow) {
  require is_allowed(picture, arrow)
  claim is_allowed(slid(picture, arrow), arrow.opposite())
  claim slid(slid(picture, arrow), arrow.opposite()) == picture

  a_slide_keeps_the_shape(picture, arrow)
}
