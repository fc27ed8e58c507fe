// The plain version, which processes the whole estate at once and knows nothing about tiles. It
// follows README.md, and calls none of the program's code.
import ./grid { Point }

// The height in centimeters of each cell that has one, by its row and column.
pub type Canopy = Map<(Int, Int), Int>

pub fn canopy_of(points: [Point], cell_mm: Int) -> Canopy {
  var canopy = Canopy()
  for point in points {
    cell = (point.y.floor_div(cell_mm), point.x.floor_div(cell_mm))
    canopy[cell] = max(canopy.get(cell) else 0, Int(point.height))
  }

  canopy
}

pub fn smoothed(canopy: Canopy, radius: Int) -> Canopy {
  var means = Canopy()
  for (row, column), _ in canopy {
    var total = 0, weights = 0
    for north in -radius..=radius {
      for east in -radius..=radius {
        height = canopy.get((row + north, column + east)) else continue
        weight = (radius + 1 - north.abs()) * (radius + 1 - east.abs())
        total += weight * height
        weights += weight
      }
    }

    means[(row, column)] = total / weights
  }

  means
}
