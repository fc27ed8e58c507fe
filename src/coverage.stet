// Counts how well a scan fills its cells. With many gaps, a crown falls into pieces, and each piece
// is listed as a tree.
//
// A tile is counted in the same two steps as it's searched: by itself, and then against its
// neighbor to the east.
import ./area { Area, first_cell_from }
import ./grid { Grid, Tile }
import ./raster { Level, Window, empty }

const min_cells = 100

// `cells` have points, and `joined` of those have a cell with points just to their east.
pub data Coverage { cells: Int = 0, joined: Int = 0 }

pub fn Coverage.add(edit self, part: Coverage) {
  @cells += part.cells
  @joined += part.joined
}

pub fn Coverage.is_sparse(self) -> Bool { @cells >= min_cells and 4 * (@cells - @joined) > @cells }

// A tile's cells that count are in the rows `south..north` and the columns `west..east`.
pub data Counted { west: Int, south: Int, east: Int, north: Int }

// They're those whose middles are in the area, if there is one.
pub fn Counted.new(layout: Grid, tile: Tile, optional_area: Area?) -> Counted {
  claim every row in 0..layout.tile_side {
    every column in 0..layout.tile_side {
      (result.south <= row < result.north and result.west <= column < result.east)
        == if optional_area is some(area) {
          area.has_cell(
            layout,
            tile.row * layout.tile_side + row,
            tile.column * layout.tile_side + column,
          )
        } else {
          true
        }
    }
  }

  side = layout.tile_side
  area = optional_area else return Counted { west: 0, south: 0, east: side, north: side }
  Counted {
    west: first_in_tile(area.west, layout, tile.column),
    south: first_in_tile(area.south, layout, tile.row),
    east: first_in_tile(area.east, layout, tile.column),
    north: first_in_tile(area.north, layout, tile.row),
  }
}

// Returns how many of a tile's rows or columns have their middles before the coordinate.
fn first_in_tile(mm: Int, layout: Grid, tile: Int) -> Int {
  (first_cell_from(mm, layout) - tile * layout.tile_side).clamp(0, layout.tile_side)
}

// The margin of `smoothed` is empty, so this finds no cell joined across the tile's border.
pub simd fn Coverage.add_tile(edit self, smoothed: Window, counted: Counted) {
  require smoothed.margin >= 1

  claim @cells == old @cells + count_rows(smoothed, counted, counted.north, 0)
  claim @joined == old @joined + count_rows(smoothed, counted, counted.north, 1)

  for row in counted.south..counted.north { @add_row(smoothed, row, counted.west, counted.east) }
}

inline fn Coverage.add_row(edit self, smoothed: Window, row: Int, west: Int, east: Int) {
  require 0 <= west <= east <= smoothed.side

  claim @cells == old @cells + count_row(smoothed, row, west, east, 0)
  claim @joined == old @joined + count_row(smoothed, row, west, east, 1)

  levels = smoothed.row(row)[smoothed.margin + west..][..east - west + 1]
  var cells: u16 = 0, joined: u16 = 0
  for i in 0..east - west {
    invariant cells == count_row(smoothed, row, west, west + i, 0) and cells <= i
    invariant joined == count_row(smoothed, row, west, west + i, 1) and joined <= i

    cells +%= u16(levels[i] != empty)
    joined +%= u16(min(levels[i], levels[i + 1]) != empty)
  }

  @cells += cells
  @joined += joined
}

// Adds the cells that are joined across the tile's east border. `rim` is the tile's own, and
// `around` has its neighbors' cells in its margin.
pub fn Coverage.add_border(edit self, rim: [Level], around: Window, counted: Counted) {
  require around.margin >= 1

  claim @cells == old @cells
  claim every tile: Window {
    if is_rim_of_middle(rim, around, tile, counted) {
      @joined == old @joined + count_border(tile, around, counted, counted.north)
    }
  }

  last = around.side - 1
  if not counted.west <= last < counted.east { return }
  for row in counted.south..counted.north {
    invariant every tile: Window {
      if is_rim_of_middle(rim, around, tile, counted) {
        @joined == old @joined + count_border(tile, around, counted, row)
      }
    }

    level = rim[raster.place_in_rim(around.side, around.margin, row, last)]
    @joined += Int(min(level, around.at(row, last + 1)) != empty)
  }
}

// The rest of this file is only used by claims.

// How many of the counted cells before the row `end` have points, and also have some `step` cells
// to their east.
spec fn count_rows(tile: Window, counted: Counted, end: Int, step: Int) -> Int {
  range_list(counted.south, end).sum(row => count_row(tile, row, counted.west, counted.east, step))
}

spec fn count_row(tile: Window, row: Int, west: Int, east: Int, step: Int) -> Int {
  range_list(west, east).count(column => {
    tile.cell(row, column) != empty and tile.cell(row, column + step) != empty
  })
}

spec fn is_rim_of_middle(rim: [Level], around: Window, tile: Window, counted: Counted) -> Bool {
  tile.side == around.side
    and raster.is_rim_of(rim, around.margin, tile)
    and 0 <= counted.south
    and counted.north <= tile.side
}

// The same for those in the tile's last column, with the neighbor's cells to their east.
spec fn count_border(tile: Window, around: Window, counted: Counted, end: Int) -> Int {
  if not counted.west < tile.side <= counted.east { return 0 }
  range_list(counted.south, end).count(row => {
    tile.cell(row, tile.side - 1) != empty and around.cell(row, tile.side) != empty
  })
}
