fn locate(x: Coordinate, y: Coordinate) -> (Int, Int, Int) {
  (tile, sample) = Grid { cell_mm: 500, tile_side: 4 }.locate(Point { x, y, height: 0 })
  (tile.column, tile.row, Int(sample.cell))
}

// A point on a border belongs to the tile to its north or east, on both sides of the origin.
test locate {
  0, 0         => (0, 0, 0)
  1999, 1999   => (0, 0, 15)
  2000, 500    => (1, 0, 4)
  -1, -1       => (-1, -1, 15)
  -2000, -2001 => (-1, -2, 12)
}

test "the middle of a point's cell is within half a cell of it" (point: Point, cell_mm: CellSize) {
  side = each(1, 2, 16, 256)
  grid = Grid { cell_mm, tile_side: side }
  (tile, sample) = grid.locate(point)
  x = grid.center_mm(tile.column * side + Int(sample.cell) % side)
  y = grid.center_mm(tile.row * side + Int(sample.cell) / side)
  expect 2 * (x - point.x).abs() <= cell_mm and 2 * (y - point.y).abs() <= cell_mm
}
