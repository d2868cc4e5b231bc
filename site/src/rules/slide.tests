import ../lab/pictures { Picture }

fn dots(sites: [Int]) -> Pattern { grid.sites().map(site => sites.has(site)) }

test "each arrow moves every dot one trap its own way" {
  corner = dots([22, 23, 43])
  expect slid(corner, :left) == dots([21, 22, 42])
  expect slid(corner, :right) == dots([23, 24, 44])
  expect slid(corner, :up) == dots([1, 2, 22])
  expect slid(corner, :down) == dots([43, 44, 64])
}

test "a picture slides as far as the edge, and comes back as it was" {
  (picture, room) = each(
    (Picture.rocket.pattern(), [3, 3, 1, 1]),
    (Picture.cat.pattern(), [0, 0, 2, 2]),
    (Picture.snowflake.pattern(), [0, 0, 0, 0]),
    (grid.blank(), [0, 0, 0, 0]),
    (dots([20]), [20, 0, 0, 20]),
    (dots([420]), [0, 20, 20, 0]),
  )
  for arrow in Arrow.all {
    var moved = copy picture
    for _ in 0..room[Int(arrow)] {
      expect is_allowed(moved, arrow)
      moved = slid(moved, arrow)
      expect grid.count(moved) == grid.count(picture)
    }

    expect not is_allowed(moved, arrow)
    for _ in 0..room[Int(arrow)] { moved = slid(moved, arrow.opposite()) }
    expect moved == picture
  }
}

test "only a whole picture that has moved by one trap is taken for a slide" {
  for arrow in Arrow.all {
    expect between(dots([22, 23]), slid(dots([22, 23]), arrow)) == arrow
  }

  for after in [dots([19, 20]), dots([20]), dots([20, 21]), dots([17, 18]), dots([39, 40])] {
    expect between(dots([19, 20]), after) is none
  }
}
