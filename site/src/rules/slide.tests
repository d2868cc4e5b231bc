import ../lab/loading { traps_at }
import ../lab/pictures { Picture }

test "each arrow moves every dot one trap its own way" {
  corner = traps_at([22, 23, 43])
  expect slid(corner, :left) == traps_at([21, 22, 42])
  expect slid(corner, :right) == traps_at([23, 24, 44])
  expect slid(corner, :up) == traps_at([1, 2, 22])
  expect slid(corner, :down) == traps_at([43, 44, 64])
}

test "a picture slides as far as the edge, and comes back as it was" {
  (picture, room) = each(
    (Picture.rocket.pattern(), [3, 3, 1, 1]),
    (Picture.cat.pattern(), [0, 0, 2, 2]),
    (Picture.snowflake.pattern(), [0, 0, 0, 0]),
    (grid.blank(), [0, 0, 0, 0]),
    (traps_at([20]), [20, 0, 0, 20]),
    (traps_at([420]), [0, 20, 20, 0]),
  )
  for arrow in Arrow.all {
    var moved = copy picture
    for _ in 0..room[Int(arrow)] {
      expect is_allowed(moved, arrow)
      moved = slid(moved, arrow)
      expect grid.count(moved) == grid.count(picture)
    }

    expect not is_allowed(moved, arrow)
    for _ in 0..room[Int(arrow)] { moved = slid(moved, arrow.opposite()) }
    expect moved == picture
  }
}

test "only a whole picture that has moved by one trap is taken for a slide" {
  for arrow in Arrow.all {
    expect between(traps_at([22, 23]), slid(traps_at([22, 23]), arrow)) == arrow
  }

  for after in [
    traps_at([19, 20]),
    traps_at([20]),
    traps_at([20, 21]),
    traps_at([17, 18]),
    traps_at([39, 40]),
  ] {
    expect between(traps_at([19, 20]), after) is none
  }
}
