// A slide moves a whole picture by one trap.
import ./arrow { Arrow }
import ./grid { Pattern, Site }

pub fn is_allowed(picture: Pattern, arrow: Arrow) -> Bool {
  picture.has(true)
    and grid.sites().all(site => not picture[site] or arrow.ahead_of(site) is not none)
}

pub fn slid(picture: Pattern, arrow: Arrow) -> Pattern {
  grid.sites().map(site => arrow.behind(site) is some(from) and picture[from])
}

// The slide that turns one picture into the other, if there is one.
pub fn between(before: Pattern, after: Pattern) -> Arrow? {
  Arrow.all.first_where(arrow => is_allowed(before, arrow) and slid(before, arrow) == after)
}
