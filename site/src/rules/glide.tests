import random
import ../lab/loading { holding, random_pattern }

// The traps of one line, in the order that the arrow passes them.
fn line_of(arrow: Arrow, line: Int) -> List<Site> {
  sites = grid.sites()
    .filter(site => line == if arrow.rows == 0 { grid.row(site) } else { grid.column(site) })
  if arrow is :left | :up { sites.reversed() } else { sites }
}

// # is an atom of the picture, and o is a spare. In `moving`, > is an atom that's gliding.
test "spares in the way are pushed along, and a line that's packed to the edge stays" {
  (before, after, moving) = each(
    ("##..#................", ".##..#...............", ".>>..>..............."),
    ("o#oo.o..#.o..........", "o.#ooo...#o..........", "..>>>....>..........."),
    ("#o#o.................", ".#o#o................", ".>>>>................"),
    ("..................#o.", "...................#o", "...................>>"),
    ("#...............#.##o", ".#...............#o##", ".>...............>..."),
  )
  arrow = each(Arrow.all)
  line = line_of(arrow, each(0, 7, 20))
  var picture = grid.blank(), held = grid.blank()
  for k, site in line {
    (picture[site], held[site]) = (before[k] == '#', before[k] != '.')
  }

  var sample = holding(held)
  glide = start(edit sample, picture, arrow)
  for k, site in line {
    expect sample.held[site] == (after[k] != '.') and glide.picture[site] == (after[k] == '#')
    expect glide.atoms[site] == (moving[k] == '>')
  }
}

test "a picture is whole after one glide, however crowded the grid is" (seed: Int, arrow: Arrow) {
  var rng = random.new(seed)
  (held, chosen) = (random_pattern(edit rng), random_pattern(edit rng))
  picture: Pattern =
    grid.sites().map(site => held[site] and chosen[site] and arrow.ahead_of(site) is not none)
  var sample = holding(held)
  _ = start(edit sample, picture, arrow)
  for site, is_wanted in slide.slid(picture, arrow) { expect sample.held[site] or not is_wanted }
  expect sample.flying.is_empty()
}
