// A raster has a level for each cell of one tile, row by row. A window adds a margin from the
// neighboring tiles, so that code which looks around a cell never has to think about borders.
// A rim is a raster with its middle cut out, which leaves just what the neighbors' margins need.
import ./grid { Direction, Height, TileSide }

// A height plus one, which leaves 0 for a cell that no point fell in.
pub type Level = u16

pub const empty: Level = 0

pub fn level_of(height: Height) -> Level { height + 1 }

pub fn height_of(level: Level) -> Height { level - 1 }

// Raises each cell to its level in another raster of the same tile.
pub simd fn merge(edit levels: [Level], other: [Level]) {
  require other.size == levels.size

  claim every i, level in levels { level == max(old levels[i], other[i]) }

  for i in 0..levels.size { levels[i] = max(levels[i], other[i]) }
}

pub simd fn is_empty(levels: [Level]) -> Bool {
  claim result == every level in levels { level == empty }

  var highest = empty
  for level in levels { highest = max(highest, level) }
  highest == empty
}

pub type Margin = Int where 0 <= it <= grid.max_tile_side

pub type Window { pub readonly side: TileSide, pub readonly margin: Margin, levels: List<Level> }
  where margin <= side
  claim @levels.size == (@side + 2 * @margin) * (@side + 2 * @margin)

// Returns a window in which every cell is empty.
pub fn Window.new(side: TileSide, margin: Margin) -> Window {
  require margin <= side

  claim result.side == side and result.margin == margin
  claim every row in -margin..side + margin {
    every column in -margin..side + margin { result.cell(row, column) == empty }
  }

  width = side + 2 * margin
  Window { side, margin, levels: List.filled(width * width, empty) }
}

pub fn Window.width(self) -> Size { @side + 2 * @margin }

// Returns a row with both of its margins. Row 0 is the first of the middle tile.
pub fn Window.row(self, row: Int) -> [Level] {
  claim -@margin <= row < @side + @margin and result.size == @side + 2 * @margin
  claim every i, level in result { level == @cell(row, i - @margin) }

  @levels.chunk(row + @margin, @width())
}

pub fn Window.at(self, row: Int, column: Int) -> Level {
  claim result == @cell(row, column)

  @row(row)[column + @margin]
}

// Returns the part of a row that's within `reach` of a column.
pub inline fn Window.cells_near(self, row: Int, column: Int, reach: Int) -> [Level] {
  claim result.size == 2 * reach + 1
  claim every i, level in result { level == @cell(row, column - reach + i) }

  @row(row)[column + @margin - reach..column + @margin + reach + 1]
}

// Returns a row of the middle tile, without its margins.
pub fn Window.middle_row(self, row: Int) -> edit [Level] {
  @levels.chunk(row + @margin, @width())[@margin..@margin + @side]
}

// The rim has to be as wide as the margin.
pub fn Window.paste_rim(edit self, direction: Direction, levels: [Level]) {
  require direction != grid.middle

  claim @side == old @side and @margin == old @margin

  // Every cell of the margin that lies in that direction is the neighbor's, and no other changes.
  claim every neighbor: Window {
    if neighbor.side == @side and is_rim_of(levels, @margin, neighbor) {
      every row in -@margin..@side + @margin {
        every column in -@margin..@side + @margin {
          @cell(row, column)
            == if 3 * @third(row) + @third(column) == direction {
              neighbor.cell(@within_tile(row), @within_tile(column))
            } else {
              (old self).cell(row, column)
            }
        }
      }
    }
  }

  rows = @overlap(direction / 3)
  columns = @overlap(direction % 3)
  for row in 0..rows.size {
    invariant every r in -@margin..@side + @margin {
      every c in -@margin..@side + @margin {
        if 3 * @third(r) + @third(c) == direction and r + @margin < rows.in_window + row {
          levels.get(rim_place(@side, @margin, @within_tile(r), @within_tile(c))) == @cell(r, c)
        } else {
          @cell(r, c) == (old self).cell(r, c)
        }
      }
    }

    from = place_in_rim(@side, @margin, rows.in_tile + row, columns.in_tile)
    @write(
      rows.in_window + row - @margin,
      columns.in_window - @margin,
      levels[from..][..columns.size],
    )
  }
}

// Sets the cells of a row from `column` on.
inline fn Window.write(edit self, row: Int, column: Int, cells: [Level]) {
  proved require -@margin <= row < @side + @margin
  proved require -@margin <= column and column + cells.size <= @side + @margin

  claim @side == old @side and @margin == old @margin
  claim every r in -@margin..@side + @margin {
    every c in -@margin..@side + @margin {
      @cell(r, c)
        == if r == row and column <= c < column + cells.size {
          cells[c - column]
        } else {
          (old self).cell(r, c)
        }
    }
  }

  to = (row + @margin) * @width() + column + @margin
  for i, level in cells { @levels[to + i] = level }
}

// Returns the rim of the middle tile, which is as wide as the margin.
pub fn Window.rim(self) -> List<Level> {
  claim is_rim_of(result, @margin, self)

  var rim = List<Level>()
  for row in 0..@side {
    invariant rim.size == row_start(@side, @margin, row)

    // Adding a row leaves the earlier ones where `paste_rim` will look for them.
    invariant has_rows(rim, @margin, self, row)

    add_to_rim(edit rim, @margin, row, @row(row)[@margin..@margin + @side])
  }

  rim
}

// A rim is made by adding each of a raster's rows in turn.
pub inline fn add_to_rim(edit rim: List<Level>, margin: Margin, row: Int, cells: [Level]) {
  claim (old rim).is_prefix_of(rim)
  claim if 0 <= row < cells.size and old rim.size == row_start(cells.size, margin, row) {
    rim.size == row_start(cells.size, margin, row + 1) and every column, level in cells {
      if is_near_edge(cells.size, margin, row, column) {
        rim.get(rim_place(cells.size, margin, row, column)) == level
      }
    }
  }

  hole = hole_side(cells.size, margin)
  if not margin <= row < margin + hole { return rim.extend(cells) }
  for i in 0..margin { rim.push(cells[i]) }
  for i in margin + hole..cells.size { rim.push(cells[i]) }
}

// That's the cell's place in the raster, less the cells of the hole that come before it.
pub fn place_in_rim(side: TileSide, margin: Margin, row: Int, column: Int) -> Int {
  claim result == rim_place(side, margin, row, column)

  hole = hole_side(side, margin)
  rows_passed = (row - margin + Int(column >= margin + hole)).clamp(0, hole)
  row * side + column - rows_passed * hole
}

fn hole_side(side: TileSide, margin: Margin) -> Int { max(side - 2 * margin, 0) }

// Where the part that a window shares with a tile begins in each of them, along one axis.
data Overlap { in_tile: Int, in_window: Int, size: Int }

fn Window.overlap(self, third: Int) -> Overlap {
  match third {
    0 => Overlap { in_tile: @side - @margin, in_window: 0, size: @margin }
    1 => Overlap { in_tile: 0, in_window: @margin, size: @side }
    else => Overlap { in_tile: 0, in_window: @margin + @side, size: @margin }
  }
}

// The rest of this file is only used by claims.

// Row 0 and column 0 are the first of the middle tile. There's nothing beyond the margin.
pub spec fn Window.cell(self, row: Int, column: Int) -> Level {
  width = @side + 2 * @margin
  is_inside = -@margin <= min(row, column) and max(row, column) < @side + @margin
  if is_inside {
    @levels.get((row + @margin) * width + column + @margin) else empty
  } else {
    empty
  }
}

// Whether a row or a column is in the tile before the middle one, in that one, or in the next.
pub spec fn Window.third(self, at: Int) -> Int { Int(at >= 0) + Int(at >= @side) }

// Its number in that tile.
spec fn Window.within_tile(self, at: Int) -> Int { at - (@third(at) - 1) * @side }

// The rim has each cell of the middle tile that's within `margin` of its edge.
pub spec fn is_rim_of(rim: [Level], margin: Int, tile: Window) -> Bool {
  has_rows(rim, margin, tile, tile.side)
}

spec fn has_rows(rim: [Level], margin: Int, tile: Window, rows: Int) -> Bool {
  every row in 0..rows {
    every column in 0..tile.side {
      if is_near_edge(tile.side, margin, row, column) {
        rim.get(rim_place(tile.side, margin, row, column)) == tile.cell(row, column)
      }
    }
  }
}

spec fn is_near_edge(side: Int, margin: Int, row: Int, column: Int) -> Bool {
  min(row, column) < margin or max(row, column) >= side - margin
}

spec fn rim_place(side: Int, margin: Int, row: Int, column: Int) -> Int {
  is_past_hole = margin <= row < side - margin and column >= side - margin
  row_start(side, margin, row) + column - if is_past_hole { side - 2 * margin } else { 0 }
}

spec fn row_start(side: Int, margin: Int, row: Int) -> Int {
  hole = max(side - 2 * margin, 0)
  row * side - min(max(row - margin, 0), hole) * hole
}
