import ./fixtures { block_of, origin }
import ./places { BlockSize, lanes, square_mm }

// What's kept goes into a block that's been used before.
fn expect_cropped(points: Block, bounds: Bounds) {
  var kept = block_of(List.filled(block_points, some(origin)))
  kept.far.push(Point { ..origin, x: square_mm })
  points.crop(bounds, edit kept)
  inside = points.points().filter(
    point => bounds.west <= point.x < bounds.east and bounds.south <= point.y < bounds.north
  )
  expect kept.points() == inside and kept.near.size + kept.far.size == inside.size
  expect kept.near.easts[kept.near.size..kept.near.size.round_up(lanes)].all(east => east == absent)
  expect points.count() == points.points().size
}

test "cropping keeps just the points within the bounds, with no gaps" (
  seed: u64,
  count: BlockSize,
  corner: (i8, i8),
) {
  scattered = fixtures.scatter(seed, count, 2, :rough)
  points = block_of(scattered.map(point => if point.height % 40 == 0 { none } else { some(point) }))
  (west, south) = (Int(corner.0) % 9 * 250, Int(corner.1) % 9 * 250)
  expect_cropped(points, Bounds { west, south, east: west + 1500, north: south + 2000 })
  expect_cropped(points, Bounds { west: -2000, south: -2000, east: 2000, north: 2000 })
}

test "cropping is exact at the sides of the block's square, and beyond them" {
  half = square_mm / 2
  marks = [
    -grid.max_coordinate_mm,
    -half - 1,
    -half,
    -half + 1,
    0,
    half - 1,
    half,
    half + 1,
    grid.max_coordinate_mm,
  ]
  points = block_of(marks.flat_map(x => marks.map(y => some(Point { x, y, height: 7 }))))
  (low, high) = (marks[each(0..marks.size)], marks[each(0..marks.size)])
  expect_cropped(points, Bounds { west: low, south: -1 << 48, east: high, north: 1 << 48 })
  expect_cropped(points, Bounds { west: -1 << 48, south: low, east: 1 << 48, north: high })
}
