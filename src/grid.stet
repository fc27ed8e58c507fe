// How the estate is divided into cells, and the cells into square tiles. Both are counted from the
// map's origin, so a point's cell doesn't depend on what else is in the scan.
import ./damage { Flaw }
import ./square_set { Square }

// A million kilometers, which leaves room for any map projection's false origin.
pub const max_coordinate_mm = 1_000_000_000_000

// Heights are stored in 16 bits.
pub const max_height_cm = 60_000

// A cell's position in its tile is stored in 16 bits.
pub const max_tile_side = 256

// Millimeters east or north of the origin.
pub type Coordinate = Int where -max_coordinate_mm <= it <= max_coordinate_mm

// Centimeters above the ground.
pub type Height = u16 where it <= max_height_cm

pub data Point { x: Coordinate, y: Coordinate, height: Height }

// A point as the scan gives it, in meters.
pub type Reading { pub readonly x: F64, pub readonly y: F64, pub readonly height: F64 }

pub inline fn Reading.of(x: F64, y: F64, height: F64) -> Reading fails Flaw {
  if not (is_coordinate(x) and is_coordinate(y)) { fail :too_far }
  if not height.abs() <= F64(max_height_cm / 100) { fail :too_tall }
  Reading { x, y, height }
}

inline fn is_coordinate(meters: F64) -> Bool { meters.abs() <= F64(max_coordinate_mm / 1000) }

// Lengths are rounded to the nearest millimeter.
pub fn Reading.point(self) -> Point {
  Point { x: millimeters(@x), y: millimeters(@y), height: centimeters(millimeters(@height)) }
}

// Returns none if it's out of range.
pub inline fn height_of(mm: Int) -> Height? {
  if mm.abs() <= 10 * max_height_cm { centimeters(mm) } else { none }
}

// Heights are rounded to the nearest centimeter. One below zero is noise in the ground's level, and
// counts as ground.
inline fn centimeters(mm: Int) -> Height { u16((max(mm, 0) + 5) / 10) }

// Rounds as `Reading.point` does, and returns none if it's out of range.
pub fn coordinate(meters: F64) -> Coordinate? {
  if is_coordinate(meters) { millimeters(meters) } else { none }
}

fn millimeters(meters: F64) -> Int {
  (meters * 1000.0).round_half_even().to_int() else panic("a reading is in range")
}

pub type CellSize = Int where 1 <= it <= max_coordinate_mm

pub type TileSide = Int where 1 <= it <= max_tile_side and it.is_power_of_two()

pub data Grid { cell_mm: CellSize, tile_side: TileSide }

// Rows run from south to north, and columns from west to east.
pub data Tile { row: Int, column: Int }

pub Tile is Ordered

pub Tile is Square {
  fn row_and_column(self) -> (Int, Int) { (@row, @column) }
}

// All that's kept of a point once its tile is known. A tile's cells are numbered row by row.
pub data Sample { cell: u16, height: Height }

pub fn Grid.cells_per_tile(self) -> Size { @tile_side * @tile_side }

pub fn Grid.locate(self, point: Point) -> (Tile, Sample) {
  claim @is_place_of(result, point.x, point.y, point.height)

  (row, column) = (point.y.floor_div(@cell_mm), point.x.floor_div(@cell_mm))
  shift = u64(@tile_side).trailing_zeros()
  cell = (row & (@tile_side - 1)) * @tile_side + (column & (@tile_side - 1))
  (
    Tile { row: row >> shift, column: column >> shift },
    Sample { cell: u16(cell), height: point.height },
  )
}

pub spec fn Grid.is_place_of(self, place: (Tile, Sample), x: Int, y: Int, height: Int) -> Bool {
  (tile, sample) = place
  tile.row == @tile_along(y)
    and tile.column == @tile_along(x)
    and sample.cell == @cell_along(y) * @tile_side + @cell_along(x)
    and sample.height == height
}

// The row or column of the tile that a coordinate is in.
pub spec fn Grid.tile_along(self, mm: Int) -> Int { mm.floor_div(@cell_mm).floor_div(@tile_side) }

// The row or column of its cell, within that tile.
pub spec fn Grid.cell_along(self, mm: Int) -> Int { mm.floor_div(@cell_mm).floor_mod(@tile_side) }

// A point is never put in a cell that it's outside of.
pub proof fn a_cell_holds_its_points(layout: Grid, mm: Coordinate) {
  spec cell = layout.tile_along(mm) * layout.tile_side + layout.cell_along(mm)
  claim cell * layout.cell_mm <= mm < (cell + 1) * layout.cell_mm
}

// Returns the coordinate of the middle of a row or a column of cells.
pub fn Grid.center_mm(self, row_or_column: Int) -> Int { row_or_column * @cell_mm + @cell_mm / 2 }

// One of the nine tiles in a block of three by three, which are numbered row by row. A tile's
// "neighbors" are that whole block, so they include the tile itself.
pub type Direction = Int where 0 <= it < 9

pub const middle: Direction = 4

pub fn Tile.neighbor(self, direction: Direction) -> Tile {
  Tile { row: @row + direction / 3 - 1, column: @column + direction % 3 - 1 }
}
