expect Area.read("1,2,3,4") == Area { west: 1000, south: 2000, east: 3000, north: 4000 }
expect Area.read("-0.001,-80.5,0,+.25") == Area { west: -1, south: -80_500, east: 0, north: 250 }

expect Area.read("-1000000000,0,1e9,1.125e1")
  == Area { west: -1_000_000_000_000, south: 0, east: 1_000_000_000_000, north: 11_250 }

test "an area that isn't four numbers in range and in order is refused" {
  for text in [
    "", "1,2,3", "1,2,3,4,", "1,2,3,4,5", "1,,3,4", "1 2 3 4", "1, 2, 3, 4", "1,2,3,four",
    "1,2,3,nan", "1,2,3,inf", "1,2,3,4.0001", "1,2,3.0000,4", "1e-4,2,3,4", "1,2,1000000000.001,4",
    "1,-1000000000.001,3,4", "1,2,3,99999999999999999999", "1,2,1,4", "1,2,3,2", "3,2,1,4",
    "1,4,3,2", "-0,2,0,4",
  ] {
    expect Area.read(text) is none
  }
}

test "an area is read back from its text" (
  a: Coordinate,
  b: Coordinate,
  c: Coordinate,
  d: Coordinate,
) {
  drawn = Area { west: a, south: b, east: c, north: d }
  expect Area.read("{drawn}") == if a < c and b < d { some(drawn) } else { none }
}

test "an area's surroundings are the cells near those whose middles are in it" {
  (cell_mm, reach, side) = (each(1, 3, 4), each(0, 2), each(-6..6))
  layout = Grid { cell_mm, tile_side: 1 }
  (area, cells) = (
    Area { west: side, south: -side, east: side + 5, north: 9 },
    List.filled_by(41, cell => cell - 20),
  )
  columns = cells.filter(cell => area.has(layout.center_mm(cell), 8))
  rows = cells.filter(cell => area.has(side, layout.center_mm(cell)))
  expect area.surroundings(layout, reach) == Bounds {
    west: (columns[0] - reach) * cell_mm,
    south: (rows[0] - reach) * cell_mm,
    east: (columns[0] + columns.size + reach) * cell_mm,
    north: (rows[0] + rows.size + reach) * cell_mm,
  }
}
