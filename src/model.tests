// The plain version, which processes the whole estate at once and knows nothing about tiles. It
// follows README.md, and calls none of the program's code.
import ./area { Area }
import ./echo { Echo, Elevation }
import ./grid { Point }

// Returns the ground of each echo's cell, in millimeters. A patch is `width` cells wide.
pub fn grounds(echoes: [Echo], cell_mm: Int, width: Int) -> List<Elevation?> {
  patch_mm = cell_mm * width
  is_classed = echoes.any(point => point.is_ground)
  var elevations = Map<(Int, Int), List<Int>>()
  for point in echoes {
    if is_classed and not point.is_ground { continue }
    patch = (point.x.floor_div(patch_mm), point.y.floor_div(patch_mm))
    elevations.get_or_insert(patch, []).push(point.elevation)
  }

  levels = elevations.map((patch, all) => {
    (patch, if is_classed { all.sum().floor_div(all.size) } else { all.sorted()[0] })
  })

  // Distances are in half millimeters.
  w = 2 * patch_mm
  echoes.map(point => {
    var total = 0, weights = 0
    for ((column, row), level) in levels {
      dx = ((2 * point.x.floor_div(cell_mm) + 1) * cell_mm - (2 * column + 1) * patch_mm).abs()
      dy = ((2 * point.y.floor_div(cell_mm) + 1) * cell_mm - (2 * row + 1) * patch_mm).abs()
      if dx >= w or dy >= w { continue }
      total += (w - dx) * (w - dy) * level
      weights += (w - dx) * (w - dy)
    }

    if weights == 0 { none } else { some(total.floor_div(weights)) }
  })
}

// Returns the points that have ground under them, with their heights above it.
pub fn heights(echoes: [Echo], cell_mm: Int, width: Int) -> List<Point> {
  var points = List<Point>()
  for index, found in grounds(echoes, cell_mm, width) {
    ground = found else continue
    Echo { x, y, elevation, .. } = echoes[index]
    points.push(Point { x, y, height: u16((max(elevation - ground, 0) + 5) / 10) })
  }

  points
}

// The height in centimeters of each cell that has one, by its row and column.
pub type Canopy = Map<(Int, Int), Int>

pub fn canopy_of(points: [Point], cell_mm: Int) -> Canopy {
  var canopy = Canopy()
  for point in points {
    cell = (point.y.floor_div(cell_mm), point.x.floor_div(cell_mm))
    canopy[cell] = max(canopy.get(cell) else 0, Int(point.height))
  }

  canopy
}

pub fn smoothed(canopy: Canopy, radius: Int) -> Canopy {
  var means = Canopy()
  for (row, column), _ in canopy {
    var total = 0, weights = 0
    for north in -radius..=radius {
      for east in -radius..=radius {
        height = canopy.get((row + north, column + east)) else continue
        weight = (radius + 1 - north.abs()) * (radius + 1 - east.abs())
        total += weight * height
        weights += weight
      }
    }

    means[(row, column)] = total / weights
  }

  means
}

pub data Rules { smoothing: Int, radius: Int, min_height_cm: Int }

// Returns each tree's row, column and height, in that order.
pub fn trees(canopy: Canopy, rules: Rules) -> List<(Int, Int, Int)> {
  means = smoothed(canopy, rules.smoothing)
  var found = List<(Int, Int, Int)>()
  for (row, column), _ in means {
    circle = cells_near(means, row, column, rules.radius)
      .filter(((r, c)) => (r - row).pow(2) + (c - column).pow(2) <= rules.radius.pow(2))
    if circle.min_by(cell => (-means[cell], cell)) != (row, column) { continue }
    heights = cells_near(canopy, row, column, rules.smoothing).map(cell => canopy[cell])
    if heights.max() is some(height) and height >= rules.min_height_cm {
      found.push((row, column, height))
    }
  }

  found.sorted()
}

// Keeps the trees whose listed positions are in the area.
pub fn in_area(found: [(Int, Int, Int)], cell_mm: Int, area: Area) -> List<(Int, Int, Int)> {
  found.filter(((row, column, _)) => {
    (x, y) = (column * cell_mm + cell_mm / 2, row * cell_mm + cell_mm / 2)
    x >= area.west and y >= area.south and x < area.east and y < area.north
  })
}

// Returns how many cells have points, and how many of those have an empty cell to their east. Only
// those whose middles are in the area count.
pub fn coverage(canopy: Canopy, cell_mm: Int, optional_area: Area?) -> (Int, Int) {
  all = canopy.map(((row, column), height) => (row, column, height))
  cells = if optional_area is some(area) { in_area(all, cell_mm, area) } else { all }
  (cells.size, cells.count(((row, column, _)) => not canopy.has((row, column + 1))))
}

pub fn is_sparse(canopy: Canopy, cell_mm: Int, area: Area?) -> Bool {
  (cells, beside_gaps) = coverage(canopy, cell_mm, area)
  cells >= 100 and F64(beside_gaps) > F64(cells) / 4.0
}

pub fn looks_like_elevations(points: [Point]) -> Bool {
  points.map(point => point.height).min() is some(lowest) and lowest >= 200
}

fn cells_near(canopy: Canopy, row: Int, column: Int, reach: Int) -> List<(Int, Int)> {
  var cells = List<(Int, Int)>()
  for r in row - reach..=row + reach {
    for c in column - reach..=column + reach {
      if canopy.has((r, c)) { cells.push((r, c)) }
    }
  }

  cells
}
