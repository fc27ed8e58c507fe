// Finds the treetops in one tile. A tile only reports tops in its own cells, and sees the same
// surroundings as its neighbors do, so a crown that spans a border is reported by just one of them.
//
// A top is the highest smoothed cell in a circle, whose radius is the margin of the windows. It's
// looked for in two steps, so that a tile's rasters needn't be kept while it waits for its
// neighbors.
import ./grid { Height, Sample }
import ./raster { Level, Window, empty }

// Each entry is three numbers: a cell, its smoothed level and the height of its tree.
pub type Shortlist = List<u16>

// Lists the cells that no other cell of this tile outranks. The margin of `smoothed` is empty.
// Smoothing lowers a top, so its height is taken from `canopy`.
pub fn shortlist(canopy: Window, smoothed: Window, min_height: Height) -> Shortlist {
  require canopy.side == smoothed.side, smoothed.margin >= 1

  side = smoothed.side
  var listed = Shortlist(), candidates = List.filled(side, false)
  for row in 0..side {
    mark_candidates(smoothed, row, edit candidates)
    for column, is_candidate in candidates {
      if not is_candidate { continue }
      level = smoothed.at(row, column)
      if not is_peak(smoothed, row, column, level) { continue }
      height = raster.height_of(tallest_near(canopy, row, column))
      if height >= min_height { listed.extend([u16(row * side + column), level, height]) }
    }
  }

  listed.shrink_to_fit()
  listed
}

// Returns the cells of the shortlist that no neighbor's cell outranks either. `around` has the
// neighbors' smoothed cells in its margin, and its middle is empty.
pub fn treetops(listed: [u16], around: Window) -> List<Sample> {
  (side, radius) = (around.side, around.margin)
  var tops = List<Sample>()
  for entry in listed.chunks(3) {
    (row, column) = (Int(entry[0]) / side, Int(entry[0]) % side)
    is_inland = radius <= min(row, column) and max(row, column) < side - radius
    if is_inland or is_peak(around, row, column, entry[1]) {
      tops.push(Sample { cell: entry[0], height: entry[2] })
    }
  }

  tops
}

// Marks the cells of a row that don't yield to any of the four beside them. That rules out most
// cells, and all the empty ones, without a branch.
simd fn mark_candidates(smoothed: Window, row: Int, edit candidates: [Bool]) {
  size = candidates.size
  first = smoothed.margin
  south = smoothed.row(row - 1)[first..][..size]
  west = smoothed.row(row)[first - 1..][..size]
  here = smoothed.row(row)[first..][..size]
  east = smoothed.row(row)[first + 1..][..size]
  north = smoothed.row(row + 1)[first..][..size]
  for i, level in here {
    candidates[i] = (level > max(south[i], west[i])) & (level >= max(east[i], north[i]))
  }
}

fn is_peak(smoothed: Window, row: Int, column: Int, level: Level) -> Bool {
  radius = smoothed.margin
  for north in -radius..=radius {
    for east in -radius..=radius {
      if north * north + east * east > radius * radius { continue }
      if yields_to(level, smoothed.at(row + north, column + east), north, east) { return false }
    }
  }

  true
}

// A tie goes to the cell that's further south, and then further west. That doesn't depend on which
// tile is asking, so a flat top across a border is neither lost nor counted twice.
fn yields_to(level: Level, rival: Level, north: Int, east: Int) -> Bool {
  rival > level or (rival == level and (north < 0 or (north == 0 and east < 0)))
}

fn tallest_near(canopy: Window, row: Int, column: Int) -> Level {
  var tallest = empty
  for north in -canopy.margin..=canopy.margin {
    for east in -canopy.margin..=canopy.margin {
      tallest = max(tallest, canopy.at(row + north, column + east))
    }
  }

  tallest
}

pub proof fn exactly_one_of_two_cells_yields(first: Level, second: Level, north: i32, east: i32) {
  require north != 0 or east != 0

  claim yields_to(first, second, north, east) != yields_to(second, first, -north, -east)
}
