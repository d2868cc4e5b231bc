// A jumping jack. Only its limbs move, so it's lively even at 1×, and it needs no spare atom.
import ../rules/grid
import ./film { Film }
import ./pictures { pattern_of }

pub const sample_film = Film {
  frames: [standing, stretching, leaping, stretching].map(drawing => pattern_of(drawing)),
}

expect sample_film.frames.all(frame => grid.count(frame) == 44)

const standing = """
  .........###.........
  ........#...#........
  ........#...#........
  ........#...#........
  .........###.........
  ..........#..........
  .........###.........
  ........#.#.#........
  .......#..#..#.......
  .......#..#..#.......
  .......#..#..#.......
  .......#.#.#.#.......
  .........#.#.........
  .........#.#.........
  .........#.#.........
  .........#.#.........
  ........##.##........
  """

const stretching = """
  .........###.........
  ........#...#........
  ........#...#........
  ........#...#........
  .........###.........
  ..........#..........
  ....#############....
  ..........#..........
  ..........#..........
  ..........#..........
  ..........#..........
  .........#.#.........
  ........#...#........
  ........#...#........
  .......#.....#.......
  .......#.....#.......
  .....##.......##.....
  """

const leaping = """
  .........###.........
  ........#...#........
  ....#...#...#...#....
  .....#..#...#..#.....
  ......#..###..#......
  .......#..#..#.......
  ........#####........
  ..........#..........
  ..........#..........
  ..........#..........
  ..........#..........
  .........#.#.........
  .......##...##.......
  ...#.##.......##.#...
  ....#...........#....
  .....................
  .....................
  """
