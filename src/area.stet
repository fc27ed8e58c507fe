// The rectangle whose trees are the only ones to be listed, and the wider one that decides them.
import ./grid { Coordinate, Grid }
import ./meters { Meters }

const digits = ascii_set_where(byte => byte is '0'..='9')

// The rectangle that the user gave, in millimeters.
pub data Area { west: Int, south: Int, east: Int, north: Int }

// The west and south sides are in, and the east and north sides are out.
pub inline fn Area.has(self, x: Int, y: Int) -> Bool { @west <= x < @east and @south <= y < @north }

// The part of the map that the scan is cropped to, in millimeters. It's an area with its margin.
pub data Bounds { west: Int, south: Int, east: Int, north: Int }

// The same sides are in as an area's.
pub inline fn Bounds.has(self, x: Int, y: Int) -> Bool {
  @west <= x < @east and @south <= y < @north
}

// Returns the cells that are within `reach` of one whose middle is in this area.
pub fn Area.surroundings(self, layout: Grid, reach: Int) -> Bounds {
  claim result.covers(self, layout, reach)

  // They reach no more than half a cell further than that.
  spec most = reach * layout.cell_mm + layout.cell_mm / 2
  claim @west - most <= result.west and result.east <= @east + most
  claim @south - most <= result.south and result.north <= @north + most

  Bounds {
    west: (first_cell_from(@west, layout) - reach) * layout.cell_mm,
    south: (first_cell_from(@south, layout) - reach) * layout.cell_mm,
    east: (first_cell_from(@east, layout) + reach) * layout.cell_mm,
    north: (first_cell_from(@north, layout) + reach) * layout.cell_mm,
  }
}

// Returns the first row or column of cells whose middle is at the coordinate or beyond it.
pub fn first_cell_from(mm: Int, layout: Grid) -> Int {
  claim every cell: Int { (cell >= result) == (middle_of(cell, layout) >= mm) }

  (mm - layout.center_mm(0)).ceil_div(layout.cell_mm)
}

pub Area is Shown {
  fn text(self) -> Text {
    [@west, @south, @east, @north].map(mm => Meters.units(mm).text()).join(",")
  }
}

pub Area is FromText {
  misfit = "has to be WEST,SOUTH,EAST,NORTH in meters, each with at most 3 decimals and within 1e9 of zero, with west less than east and south less than north"

  fn read(text: Str) -> Area? {
    [some(west), some(south), some(east), some(north)] =
      text.split(',').map(side => read_side(side)) else return none
    if west < east and south < north { Area { west, south, east, north } } else { none }
  }
}

fn read_side(text: Str) -> Coordinate? {
  // A Decimal would take any number of further zeros.
  if text.cut('.') is (_, some(decimals)) and decimals.bytes.skip(0, digits) > 3 { return none }
  Coordinate.of((try Meters.read(text)).units)
}

// The rest of this file is only used by claims.

// Whether a tree in that cell is listed at a position in the area.
pub spec fn Area.has_cell(self, layout: Grid, row: Int, column: Int) -> Bool {
  @west <= middle_of(column, layout) < @east and @south <= middle_of(row, layout) < @north
}

spec fn middle_of(cell: Int, layout: Grid) -> Int { cell * layout.cell_mm + layout.cell_mm / 2 }

// It has the whole of each cell that's within `reach` of one of the area's.
pub spec fn Bounds.covers(self, area: Area, layout: Grid, reach: Int) -> Bool {
  every row: Int {
    every column: Int {
      if area.has_cell(layout, row, column) {
        @west <= (column - reach) * layout.cell_mm
          and (column + reach + 1) * layout.cell_mm <= @east
          and @south <= (row - reach) * layout.cell_mm
          and (row + reach + 1) * layout.cell_mm <= @north
      }
    }
  }
}
