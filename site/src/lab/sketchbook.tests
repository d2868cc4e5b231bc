// Few traps are used, so that one drawing often passes through another on its way.
type Dot = Int where 0 <= it <= 2
type Dots = List<Dot> where it.size <= 6
data Sitting { start: Picture?, dots: Dots }

test "every drawing is kept as it was left, and nothing else is" (sittings: List<Sitting>) {
  var sketchbook = Sketchbook {}, drawn = List<Pattern>()
  for sitting in sittings {
    start = sitting.start?.pattern() else grid.blank()
    var picture = copy start, open: Bookmark? = none
    for dot in sitting.dots {
      picture[dot] = not picture[dot]
      open = sketchbook.revise(open, picture).saved
    }

    if picture != start { drawn.push(picture) }
  }

  expect sketchbook.drawings == drawn
}
