// A raster has a level for each cell of one tile, row by row. A window adds a margin from the
// neighboring tiles, so that code which looks around a cell never has to think about borders.
// A rim is a raster with its middle cut out, which leaves just what the neighbors' margins need.
import ./grid { Direction, Height, TileSide }

// A height plus one, which leaves 0 for a cell that no point fell in.
pub type Level = u16

pub const empty: Level = 0

pub fn level_of(height: Height) -> Level { height + 1 }

pub fn height_of(level: Level) -> Height { level - 1 }

// Raises each cell to its level in another raster of the same tile.
pub simd fn merge(edit levels: [Level], other: [Level]) {
  require other.size == levels.size

  for i in 0..levels.size { levels[i] = max(levels[i], other[i]) }
}

pub simd fn is_empty(levels: [Level]) -> Bool {
  var highest = empty
  for level in levels { highest = max(highest, level) }
  highest == empty
}

pub type Margin = Int where 0 <= it <= grid.max_tile_side

pub type Window { pub readonly side: TileSide, pub readonly margin: Margin, levels: List<Level> }
  where margin <= side

// Returns a window in which every cell is empty.
pub fn Window.new(side: TileSide, margin: Margin) -> Window {
  require margin <= side

  width = side + 2 * margin
  Window { side, margin, levels: List.filled(width * width, empty) }
}

pub fn Window.width(self) -> Size { @side + 2 * @margin }

// Returns a row with both of its margins. Row 0 is the first of the middle tile.
pub fn Window.row(self, row: Int) -> [Level] { @levels.chunk(row + @margin, @width()) }

pub fn Window.at(self, row: Int, column: Int) -> Level { @row(row)[column + @margin] }

// Returns the part of a row that's within `reach` of a column.
pub inline fn Window.cells_near(self, row: Int, column: Int, reach: Int) -> [Level] {
  @row(row)[column + @margin - reach..column + @margin + reach + 1]
}

// Returns a row of the middle tile, without its margins.
pub fn Window.middle_row(self, row: Int) -> edit [Level] {
  @levels.chunk(row + @margin, @width())[@margin..@margin + @side]
}

// The rim has to be as wide as the margin.
pub fn Window.paste_rim(edit self, direction: Direction, levels: [Level]) {
  require direction != grid.middle

  rows = @overlap(direction / 3)
  columns = @overlap(direction % 3)
  for row in 0..rows.size {
    from = place_in_rim(@side, @margin, rows.in_tile + row, columns.in_tile)
    to = (rows.in_window + row) * @width() + columns.in_window
    for i in 0..columns.size { @levels[to + i] = levels[from + i] }
  }
}

// Returns the rim of the middle tile, which is as wide as the margin.
pub fn Window.rim(self) -> List<Level> {
  var rim = List<Level>()
  for row in 0..@side { add_to_rim(edit rim, @margin, row, @middle_row(row)) }
  rim
}

// A rim is made by adding each of a raster's rows in turn.
pub inline fn add_to_rim(edit rim: List<Level>, margin: Margin, row: Int, cells: [Level]) {
  hole = hole_side(cells.size, margin)
  if not margin <= row < margin + hole { return rim.extend(cells) }
  for i in 0..margin { rim.push(cells[i]) }
  for i in margin + hole..cells.size { rim.push(cells[i]) }
}

// That's the cell's place in the raster, less the cells of the hole that come before it.
fn place_in_rim(side: TileSide, margin: Margin, row: Int, column: Int) -> Int {
  hole = hole_side(side, margin)
  rows_passed = (row - margin + Int(column >= margin + hole)).clamp(0, hole)
  row * side + column - rows_passed * hole
}

fn hole_side(side: TileSide, margin: Margin) -> Int { max(side - 2 * margin, 0) }

// Where the part that a window shares with a tile begins in each of them, along one axis.
data Overlap { in_tile: Int, in_window: Int, size: Int }

fn Window.overlap(self, third: Int) -> Overlap {
  match third {
    0 => Overlap { in_tile: @side - @margin, in_window: 0, size: @margin }
    1 => Overlap { in_tile: 0, in_window: @margin, size: @side }
    else => Overlap { in_tile: 0, in_window: @margin + @side, size: @margin }
  }
}
