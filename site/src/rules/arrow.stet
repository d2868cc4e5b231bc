// The four ways from a trap to the one next door.
import ./grid { Site }

pub table Arrow | key: Str     | columns: Int | rows: Int {
  left          | "ArrowLeft"  | -1           | 0
  right         | "ArrowRight" | 1            | 0
  up            | "ArrowUp"    | 0            | -1
  down          | "ArrowDown"  | 0            | 1
}

pub table Arrow.opposite(self) -> Arrow {
  :left  => :right
  :right => :left
  :up    => :down
  :down  => :up
}

// The next trap this way, unless the site is at that edge of the grid.
pub fn Arrow.ahead_of(self, site: Site) -> Site? {
  claim if result is some(next) {
    grid.column(next) == grid.column(site) + @columns and grid.row(next) == grid.row(site) + @rows
  }

  (column, row) = (grid.column(site) + @columns, grid.row(site) + @rows)
  if 0 <= column < grid.side and 0 <= row < grid.side { row * grid.side + column } else { none }
}

pub fn Arrow.behind(self, site: Site) -> Site? { @opposite().ahead_of(site) }
