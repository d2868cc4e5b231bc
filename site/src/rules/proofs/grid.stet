// Lemmas about where the traps stand, which go one axis at a time.
part of grid

proof fn neighbors_are_near(a: Site, b: Site) {
  require distance(a, b) == 1
  claim 0.99 < spacings_from(a, place(b)) < 1.01

  spec apart = place(a) - place(b)
  prove if column(a) == column(b) { apart.x.abs() <= 0.001 }
  prove if row(a) == row(b) { apart.y.abs() <= 0.001 }
  prove if (column(a) - column(b)).abs() == 1 { 1.599 <= apart.x.abs() <= 1.601 }
  prove if (row(a) - row(b)).abs() == 1 { 1.599 <= apart.y.abs() <= 1.601 }
  length_is_one_spacing(apart)
}

proof fn others_are_far(a: Site, b: Site) {
  require distance(a, b) != 1, a != b
  claim spacings_from(a, place(b)) > 1.4

  spec apart = place(a) - place(b)
  prove if column(a) != column(b) { apart.x.abs() >= 1.59 }
  prove if row(a) != row(b) { apart.y.abs() >= 1.59 }
  prove if (column(a) - column(b)).abs() >= 2 { apart.x.abs() >= 3.1 }
  prove if (row(a) - row(b)).abs() >= 2 { apart.y.abs() >= 3.1 }
  length_is_at_least(apart)
}

proof fn is_off_the_way(from: Site, to: Site, progress: F32, other: Site) {
  require distance(from, to) <= 1, 0 <= progress <= 1, other != from, other != to

  spec apart = place(other) - between(from, to, progress)
  claim apart.x.abs() <= 40 and apart.y.abs() <= 40
  claim apart.x.abs() >= 1.59 or apart.y.abs() >= 1.59

  stays_between(place(from), place(to), progress)
  prove if column(other) > max(column(from), column(to)) { apart.x >= 1.59 }
  prove if column(other) < min(column(from), column(to)) { apart.x <= -1.59 }
  prove if row(other) > max(row(from), row(to)) { apart.y >= 1.59 }
  prove if row(other) < min(row(from), row(to)) { apart.y <= -1.59 }
}

proof fn keep_their_distance(
  from: Site,
  to: Site,
  other_from: Site,
  other_to: Site,
  progress: F32,
) {
  require distance(from, to) == 1, 0 <= progress <= 1, other_to != to
  require column(other_to) - column(other_from) == column(to) - column(from)
  require row(other_to) - row(other_from) == row(to) - row(from)

  spec apart = between(other_from, other_to, progress) - between(from, to, progress)
  claim apart.x.abs() <= 40 and apart.y.abs() <= 40
  claim apart.x.abs() >= 1.59 or apart.y.abs() >= 1.59

  stays_between(place(from), place(to), progress)
  stays_between(place(other_from), place(other_to), progress)
  stays_ahead(place(from), place(to), place(other_from), place(other_to), progress)
  stays_ahead(place(other_from), place(other_to), place(from), place(to), progress)
  prove if column(other_to) > column(to) { apart.x >= 1.59 }
  prove if column(other_to) < column(to) { apart.x <= -1.59 }
  prove if row(other_to) > row(to) { apart.y >= 1.59 }
  prove if row(other_to) < row(to) { apart.y <= -1.59 }
}

// What leads by a spacing at both ends of a hop leads all the way.
proof fn stays_ahead(a: Vec2, b: Vec2, c: Vec2, d: Vec2, progress: F32) {
  require a.x.abs() <= 17, a.y.abs() <= 17, b.x.abs() <= 17, b.y.abs() <= 17, 0 <= progress <= 1
  require c.x.abs() <= 17, c.y.abs() <= 17, d.x.abs() <= 17, d.y.abs() <= 17

  spec lead = c.mix(d, progress) - a.mix(b, progress)
  claim if c.x - a.x >= 1.599 and d.x - b.x >= 1.599 { lead.x >= 1.595 }
  claim if c.y - a.y >= 1.599 and d.y - b.y >= 1.599 { lead.y >= 1.595 }
}

proof fn stays_between(a: Vec2, b: Vec2, progress: F32) {
  require a.x.abs() <= 17, a.y.abs() <= 17, b.x.abs() <= 17, b.y.abs() <= 17, 0 <= progress <= 1
  claim min(a.x, b.x) - 0.001 <= a.mix(b, progress).x <= max(a.x, b.x) + 0.001
  claim min(a.y, b.y) - 0.001 <= a.mix(b, progress).y <= max(a.y, b.y) + 0.001
}

proof fn length_is_one_spacing(v: Vec2) {
  claim if v.x.abs() <= 0.001 and 1.599 <= v.y.abs() <= 1.601 { 0.99 < v.length() / spacing < 1.01 }
  claim if v.y.abs() <= 0.001 and 1.599 <= v.x.abs() <= 1.601 { 0.99 < v.length() / spacing < 1.01 }
}

proof fn length_is_at_least(v: Vec2) {
  require v.x.abs() <= 40, v.y.abs() <= 40
  claim if v.x.abs() >= 1.59 or v.y.abs() >= 1.59 { v.length() / spacing > 0.99 }
  claim if v.x.abs() >= 1.59 and v.y.abs() >= 1.59 { v.length() / spacing > 1.4 }
  claim if v.x.abs() >= 3.1 or v.y.abs() >= 3.1 { v.length() / spacing > 1.4 }
}
