// Ready-made pictures. Each needs well under half of the traps, which is about what a catch fills.
import ../rules/grid { Pattern }

// The tour shows these in pairs, and makes the second of each pair from the atoms of the first.
pub table Picture | title: Str  | drawing: Str {
  heart           | "Heart"     | heart_drawing
  cat             | "Cat"       | cat_drawing
  butterfly       | "Butterfly" | butterfly_drawing
  whale           | "Whale"     | whale_drawing
  snowflake       | "Snowflake" | snowflake_drawing
  rocket          | "Rocket"    | rocket_drawing
}

pub fn Picture.pattern(self) -> Pattern { pattern_of(@drawing) }

// A drawing is as wide as the grid, and is centered from top to bottom.
pub fn pattern_of(drawing: Str) -> Pattern {
  rows = drawing.lines()
  top = (grid.side - rows.size) / 2
  var pattern = grid.blank()
  for y, row in rows {
    for x, mark in row.bytes { pattern[(top + y) * grid.side + x] = mark == '#' }
  }

  pattern
}

test "every picture fits the grid, and an ordinary catch" {
  picture = each(Picture.all)
  expect picture.drawing.lines().all(row => row.size == grid.side)
  expect 80 <= grid.count(picture.pattern()) <= 170
}

const cat_drawing = """
  ..##.............##..
  ..###...........###..
  ..#.##.........##.#..
  ..#..##.......##..#..
  ..#...#########...#..
  ..#...............#..
  .#.................#.
  .#...##.......##...#.
  .#...##.......##...#.
  .#...##.......##...#.
  .#.................#.
  ####.....###.....####
  .#........#........#.
  ####...#..#..#...####
  ..#.....##.##.....#..
  ...##...........##...
  .....###########.....
  """

const heart_drawing = """
  ...#####.....#####...
  ..#######...#######..
  .###...###.###...###.
  .##.....#####.....##.
  .##.......#.......##.
  .##...............##.
  .###.............###.
  ..###...........###..
  ...###.........###...
  ....###.......###....
  .....###.....###.....
  ......###...###......
  .......###.###.......
  ........#####........
  .........###.........
  ..........#..........
  """

const butterfly_drawing = """
  .......#.....#.......
  .###....#...#....###.
  #...##...#.#...##...#
  #.....#...#...#.....#
  #.##...#..#..#...##.#
  #.##....#.#.#....##.#
  .#.......###.......#.
  .#.......###.......#.
  ..#################..
  ....##...###...##....
  ...#.....###.....#...
  ..#..##..###..##..#..
  ..#..##.#.#.#.##..#..
  ..#.....#.#.#.....#..
  ...#...#.....#...#...
  ....###.......###....
  """

const snowflake_drawing = """
  ..........#..........
  ........#.#.#........
  ....#....###....#....
  ....#.....#.....#....
  ..###...#.#.#...###..
  .....#...###...#.....
  ......#...#...#......
  .......#..#..#.......
  .#..#...#####...#..#.
  ..#..#..#...#..#..#..
  #########.#.#########
  ..#..#..#...#..#..#..
  .#..#...#####...#..#.
  .......#..#..#.......
  ......#...#...#......
  .....#...###...#.....
  ..###...#.#.#...###..
  ....#.....#.....#....
  ....#....###....#....
  ........#.#.#........
  ..........#..........
  """

const rocket_drawing = """
  ..........#..........
  .........###.........
  ........#####........
  .......#######.......
  .......#.....#.......
  ......#.......#......
  ......#..###..#......
  ......#..#.#..#......
  ......#..###..#......
  ......#.......#......
  ......#.......#......
  .....##.......##.....
  ....###.......###....
  ...####.......####...
  ...###############...
  ...##...........##...
  ...#....#.#.#....#...
  ........#.#.#........
  ..........#..........
  """

const whale_drawing = """
  ...##...##...........
  ..#..#.#..#..........
  ......#..............
  ......#........##..##
  ...............######
  ....######......####.
  ..##......##.....##..
  .#..........#....##..
  #............#..#.#..
  #..##.........##..#..
  #..##.............#..
  #................#...
  ######...#..#...#....
  .#######..##..##.....
  ...###########.......
  """
