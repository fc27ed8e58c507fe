// A raster has a level for each cell of one tile, row by row. A window adds a margin from the
// neighboring tiles, so that code which looks around a cell never has to think about borders.
import ./grid { Direction, Height, TileSide }

// A height plus one, which leaves 0 for a cell that no point fell in.
pub type Level = u16

pub const empty: Level = 0

pub fn level_of(height: Height) -> Level { height + 1 }

pub fn height_of(level: Level) -> Height { level - 1 }

pub type Margin = Int where 0 <= it <= grid.max_tile_side

pub type Window { pub readonly side: TileSide, pub readonly margin: Margin, levels: List<Level> }
  where margin <= side

// Returns a window in which every cell is empty.
pub fn Window.new(side: TileSide, margin: Margin) -> Window {
  require margin <= side

  width = side + 2 * margin
  Window { side, margin, levels: List.filled(width * width, empty) }
}

pub fn Window.width(self) -> Size { @side + 2 * @margin }

// Returns a row with both of its margins. Row 0 is the first of the middle tile.
pub fn Window.row(self, row: Int) -> [Level] { @levels.chunk(row + @margin, @width()) }

pub fn Window.at(self, row: Int, column: Int) -> Level { @row(row)[column + @margin] }

// Returns the range of a neighbor's raster that `paste` needs.
pub fn Window.cells_needed(self, direction: Direction) -> (Int, Int) {
  rows = @overlap(direction / 3)
  (rows.in_tile * @side, (rows.in_tile + rows.size) * @side)
}

pub fn Window.paste(edit self, direction: Direction, cells: [Level]) {
  rows = @overlap(direction / 3)
  columns = @overlap(direction % 3)
  for row in 0..rows.size {
    from = row * @side + columns.in_tile
    to = (rows.in_window + row) * @width() + columns.in_window
    @levels[to..to + columns.size].copy_from(cells[from..from + columns.size])
  }
}

// Where the part that a window shares with a tile begins in each of them, along one axis.
data Overlap { in_tile: Int, in_window: Int, size: Int }

fn Window.overlap(self, third: Int) -> Overlap {
  match third {
    0 => Overlap { in_tile: @side - @margin, in_window: 0, size: @margin }
    1 => Overlap { in_tile: 0, in_window: @margin, size: @side }
    else => Overlap { in_tile: 0, in_window: @margin + @side, size: @margin }
  }
}
