// What a glide promises.
part of glide

spec fn Glide.leaves(self, site: Site) -> Bool { @arrow.ahead_of(site) is some(to) and @atoms[to] }

// The picture is whole and isn't blank, and each trap that's being left is empty or has a gliding
// atom on its way.
pub spec fn Glide.fits(self, held: Pattern) -> Bool {
  @picture.has(true) and every site: Site {
    (held[site] or not @picture[site])
      and if @atoms[site] {
        held[site] and @arrow.behind(site) is some(from) and (@atoms[from] or not held[from])
      }
  }
}

// Only its own atoms have moved, and none has gone to a trap whose atom stayed.
pub spec fn Glide.has_moved(self, before: Pattern, held: Pattern) -> Bool {
  every site: Site {
    held[site] == (@atoms[site] or (before[site] and not @leaves(site)))
      and (before[site] or not @leaves(site))
      and if @atoms[site] and before[site] { @leaves(site) }
  }
}

// Every trap from this one to the edge is full.
spec fn is_packed(site: Site, arrow: Arrow, held: Pattern) -> Bool {
  decreases room_ahead(site, arrow)

  held[site] and if arrow.ahead_of(site) is some(next) { is_packed(next, arrow, held) }
}

spec fn room_ahead(site: Site, arrow: Arrow) -> Int {
  match arrow {
    :left => grid.column(site)
    :right => grid.side - 1 - grid.column(site)
    :up => grid.row(site)
    :down => grid.side - 1 - grid.row(site)
  }
}

// What `is_pushed` works out.
spec fn is_pressed(site: Site, arrow: Arrow, picture: Pattern, held: Pattern) -> Bool {
  decreases room_ahead(site, arrow.opposite())

  held[site]
    and (picture[site]
      or (arrow.behind(site) is some(back) and is_pressed(back, arrow, picture, held)))
}
