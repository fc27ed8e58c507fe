import ./fixtures { rounded }
import ./grid { CellSize, Coordinate, Reading }

fn plain(layout: Grid, point: Point) -> (Tile, Sample) {
  side = layout.tile_side
  (row, column) = (point.y.floor_div(layout.cell_mm), point.x.floor_div(layout.cell_mm))
  tile = Tile { row: row.floor_div(side), column: column.floor_div(side) }
  (
    tile,
    Sample { cell: u16(row.floor_mod(side) * side + column.floor_mod(side)), height: point.height },
  )
}

// The frame is around the first reading.
fn fast(
  layout: Grid,
  readings: [Reading],
  side: FrameSide = max_frame_side,
) -> List<(Tile, Sample)> {
  center = (readings.first() else return []).point()
  frame = Frame(layout, center, side)
  var places = Locator(frame), found = List<(Tile, Sample)>()
  for group in readings.chunks(block_points) {
    points = fixtures.block_of(group.map(reading => some(reading.point())), center)
    places.find_tiles(points)
    keys = places.keys
    places.find_cells(points, Packing(256, grid.max_height_cm, 1))
    expect places.keys == keys
    for place, key in keys[..places.size] {
      if key == frame.no_tile() { continue }
      word = places.samples[place]
      found.push((frame.tile(key), Sample { cell: u16.wrap(word), height: u16((word >> 16) - 1) }))
    }

    found.extend(places.strays)
  }

  expect places.tallest == readings.map(reading => rounded(reading).height).max()
  in_order(found)
}

fn in_order(found: [(Tile, Sample)]) -> List<(Tile, Sample)> {
  found.sorted_by(((tile, sample)) => (tile, sample.cell, sample.height))
}

fn expect_as_plain(layout: Grid, readings: [Reading], side: FrameSide = max_frame_side) {
  expect fast(layout, readings, side)
    == in_order(readings.map(reading => plain(layout, rounded(reading))))
}

fn reading_at(x_mm: Int, y_mm: Int, height: F64 = 0.0) -> Reading? {
  some(Reading.of(F64(x_mm) / 1000.0, F64(y_mm) / 1000.0, height)) catch :too_far { none }
}

fn locate_one(layout: Grid, x: Coordinate, y: Coordinate) -> (Tile, Sample) {
  fast(layout, [reading_at(x, y) else panic("a coordinate is in range")])[0]
}

fn locate(x: Coordinate, y: Coordinate) -> (Int, Int, Int) {
  (tile, sample) = locate_one(Grid { cell_mm: 500, tile_side: 4 }, x, y)
  (tile.column, tile.row, Int(sample.cell))
}

// A point on a border belongs to the tile to its north or east, on both sides of the origin.
test locate {
  0, 0         => (0, 0, 0)
  1999, 1999   => (0, 0, 15)
  2000, 500    => (1, 0, 4)
  -1, -1       => (-1, -1, 15)
  -2000, -2001 => (-1, -2, 12)
}

test "the middle of a point's cell is within half a cell of it" (point: Point, cell_mm: CellSize) {
  side = each(1, 2, 16, 256)
  layout = Grid { cell_mm, tile_side: side }
  (tile, sample) = locate_one(layout, point.x, point.y)
  x = layout.center_mm(tile.column * side + Int(sample.cell) % side)
  y = layout.center_mm(tile.row * side + Int(sample.cell) / side)
  expect 2 * (x - point.x).abs() <= cell_mm and 2 * (y - point.y).abs() <= cell_mm
}

test "the locator agrees with the plain version on both sides of a cell's border" (
  places: List<(Coordinate, i16)>,
  drawn_size: CellSize,
) {
  layout = Grid { cell_mm: each(drawn_size, 3, 49, 500), tile_side: each(1, 256) }
  var readings = List<Reading>()
  for (near, height) in places {
    border = near - near % layout.cell_mm
    for at in border - 1..=border + 1 {
      if reading_at(at, -at, F64(height) / 2000.0) is some(reading) { readings.push(reading) }
    }
  }

  expect_as_plain(layout, readings)
}

test "the locator agrees with the plain version in the frame, beside it and beyond the square" {
  layout = Grid { cell_mm: each(1, 7, 500, 9001, 1 << 21, 1 << 29), tile_side: each(1, 256) }
  tile_mm = layout.cell_mm * layout.tile_side
  var readings = List<Reading>()
  for tiles in [0, 1, 2, 123, 124, 125] {
    for at in [tiles * tile_mm, -tiles * tile_mm, square_mm / 2, -square_mm / 2] {
      for near in at - 1..=at + 1 {
        readings.extend(
          [(near, 0), (0, near), (near, near)].filter_map(((x, y)) => reading_at(x, y, 9.5))
        )
      }
    }
  }

  expect_as_plain(layout, readings[3..], each(0, 1, 3, max_frame_side))
}
