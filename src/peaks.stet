// Finds the treetops in one tile. A tile only reports tops in its own cells, and sees the same
// surroundings as its neighbors do, so a crown that spans a border is reported by just one of them.
//
// A top is the highest smoothed cell in a circle, whose radius is the margin of the windows. It's
// looked for in two steps, so that a tile's rasters needn't be kept while it waits for its
// neighbors.
import masks
import ./grid { Height, Sample }
import ./raster { Level, Margin, Window, empty }

// Each entry is three numbers: a cell, its smoothed level and the height of its tree.
pub type Shortlist = List<u16>

// Lists the cells that no other cell of this tile outranks. The margin of `smoothed` is empty.
// Smoothing lowers a top, so its height is taken from `canopy`.
pub simd fn shortlist(canopy: Window, smoothed: Window, min_height: Height) -> Shortlist {
  require canopy.side == smoothed.side, smoothed.margin >= 1

  side = smoothed.side
  circle = circle_of(smoothed.margin)
  var listed = Shortlist(), candidates = List.filled(side.round_up(64), u8(0))
  for row in 0..side {
    mark_candidates(smoothed, row, edit candidates[..side])
    each_marked(candidates, column => {
      level = smoothed.at(row, column)
      if not is_peak(smoothed, circle, row, column, level) { return }
      height = raster.height_of(tallest_near(canopy, row, column))
      if height >= min_height { listed.extend([u16(row * side + column), level, height]) }
    })
  }

  listed
}

// Returns the cells of the shortlist that no neighbor's cell outranks either. `around` has the
// neighbors' smoothed cells in its margin, and its middle is empty.
pub fn treetops(listed: [u16], around: Window) -> List<Sample> {
  (side, radius) = (around.side, around.margin)
  circle = circle_of(radius)
  var tops = List<Sample>()
  for entry in listed.chunks(3) {
    (row, column) = (Int(entry[0]) / side, Int(entry[0]) % side)
    is_inland = radius <= min(row, column) and max(row, column) < side - radius
    if is_inland or is_peak(around, circle, row, column, entry[1]) {
      tops.push(Sample { cell: entry[0], height: entry[2] })
    }
  }

  tops
}

// Marks the cells of a row that don't yield to any that's next to them and in their circle. That
// rules out most cells, and all the empty ones, without a branch.
inline fn mark_candidates(smoothed: Window, row: Int, edit candidates: [u8]) {
  size = candidates.size
  south = smoothed.row(row - 1)[smoothed.margin - 1..][..size + 2]
  here = smoothed.row(row)[smoothed.margin - 1..][..size + 2]
  north = smoothed.row(row + 1)[smoothed.margin - 1..][..size + 2]
  corners: Level = if smoothed.margin > 1 { 0xffff } else { 0 }
  for i in 0..size {
    before = max(max(south[i + 1], here[i]), max(south[i], south[i + 2]) & corners)
    after = max(max(north[i + 1], here[i + 2]), max(north[i], north[i + 2]) & corners)
    candidates[i] = u8((here[i + 1] > before) & (here[i + 1] >= after))
  }
}

inline fn each_marked(marks: [u8], visit: fn(Int)) {
  for word in 0..marks.size / 64 {
    var left = masks.bitmask_x64(k => marks[64 * word + k] != 0)
    while left != 0 {
      visit(64 * word + masks.first_set_bit(left))
      left = masks.clear_first_set_bit(left)
    }
  }
}

// Returns how far each row of a circle reaches to the east and the west.
fn circle_of(radius: Margin) -> List<Int> {
  List.filled_by(2 * radius + 1, row => (radius * radius - (row - radius).pow(2)).isqrt())
}

inline fn is_peak(smoothed: Window, circle: [Int], row: Int, column: Int, level: Level) -> Bool {
  for index, reach in circle {
    north = index - smoothed.margin
    for step, rival in smoothed.cells_near(row + north, column, reach) {
      if rival >= level and yields_to(level, rival, north, step - reach) { return false }
    }
  }

  true
}

// A tie goes to the cell that's further south, and then further west. That doesn't depend on which
// tile is asking, so a flat top across a border is neither lost nor counted twice.
fn yields_to(level: Level, rival: Level, north: Int, east: Int) -> Bool {
  rival > level or (rival == level and (north < 0 or (north == 0 and east < 0)))
}

inline fn tallest_near(canopy: Window, row: Int, column: Int) -> Level {
  var tallest = empty
  for north in -canopy.margin..=canopy.margin {
    for level in canopy.cells_near(row + north, column, canopy.margin) {
      tallest = max(tallest, level)
    }
  }

  tallest
}

pub proof fn exactly_one_of_two_cells_yields(first: Level, second: Level, north: i32, east: i32) {
  require north != 0 or east != 0

  claim yields_to(first, second, north, east) != yields_to(second, first, -north, -east)
}
