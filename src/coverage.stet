// Counts how well a scan fills its cells. With many gaps, a crown falls into pieces, and each piece
// is listed as a tree.
//
// A tile is counted in the same two steps as it's searched: by itself, and then against its
// neighbor to the east.
import ./area { Area }
import ./grid { Grid, Tile }
import ./raster { Level, Window, empty }

const min_cells = 100

// `cells` have points, and `joined` of those have a cell with points just to their east.
pub data Coverage { cells: Int = 0, joined: Int = 0 }

pub fn Coverage.is_sparse(self) -> Bool { @cells >= min_cells and 4 * (@cells - @joined) > @cells }

// A tile's cells that count are in the rows `south..north` and the columns `west..east`.
pub data Counted { west: Int, south: Int, east: Int, north: Int }

// They're those whose middles are in the area, if there is one.
pub fn Counted.new(layout: Grid, tile: Tile, wanted: Area?) -> Counted {
  side = layout.tile_side
  sides = wanted else return Counted { west: 0, south: 0, east: side, north: side }
  Counted {
    west: first_in_tile(sides.west, layout, tile.column),
    south: first_in_tile(sides.south, layout, tile.row),
    east: first_in_tile(sides.east, layout, tile.column),
    north: first_in_tile(sides.north, layout, tile.row),
  }
}

// Returns how many of a tile's rows or columns have their middles before the coordinate.
fn first_in_tile(mm: Int, layout: Grid, tile: Int) -> Int {
  (area.first_cell_from(mm, layout) - tile * layout.tile_side).clamp(0, layout.tile_side)
}

// The margin of `smoothed` is empty, so this finds no cell joined across the tile's border.
pub simd fn Coverage.add_tile(edit self, smoothed: Window, counted: Counted) {
  require smoothed.margin >= 1

  for row in counted.south..counted.north {
    @add_row(smoothed.row(row)[smoothed.margin..][counted.west..counted.east + 1])
  }
}

// The last of `levels` is only there as the cell to the east.
inline fn Coverage.add_row(edit self, levels: [Level]) {
  require 1 <= levels.size <= grid.max_tile_side + 1

  var cells: u16 = 0, joined: u16 = 0
  for i in 0..levels.size - 1 {
    cells +%= u16(levels[i] != empty)
    joined +%= u16(min(levels[i], levels[i + 1]) != empty)
  }

  @cells += cells
  @joined += joined
}

// Adds the cells that are joined across the tile's east border. `rim` is the tile's own, and
// `around` has its neighbors' cells in its margin.
pub fn Coverage.add_border(edit self, rim: [Level], around: Window, counted: Counted) {
  require around.margin >= 1

  last = around.side - 1
  if not counted.west <= last < counted.east { return }
  for row in counted.south..counted.north {
    level = rim[raster.place_in_rim(around.side, around.margin, row, last)]
    @joined += Int(min(level, around.at(row, last + 1)) != empty)
  }
}
