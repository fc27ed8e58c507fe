import ./grid { Point }

test "vectors find the spots that plain division does" (
  center: Point,
  drawn: CellSize,
  drawn_width: Width,
  near: u32,
) {
  cell_mm = each(drawn, drawn % square_mm + 1, 1, 3, 500, square_mm - 1, square_mm, square_mm + 1)
  patching = Patching { cell_mm, width: each(drawn_width, 1, 256) }
  var points = Places(center)

  // These are the ends of the block's square, and both sides of the borders near one place in it.
  inside = points.west + Int(near) % square_mm
  var xs: List<Int> = [points.west, points.west + square_mm - 1]
  for size in [cell_mm, cell_mm * patching.width] {
    border = inside - inside.floor_mod(size)
    xs.extend([border - 1, border])
  }

  xs.retain(x => 0 <= x - points.west < square_mm and x.abs() <= grid.max_coordinate_mm)
  points.begin(xs.size)
  for place, x in xs {
    expect points.put(place, x, center.y, 10 * Int(center.height))
  }

  spots = patching.locate_block(points)
  for place, x in xs { expect spots.get(place) == patching.locate(x, center.y) }
}
