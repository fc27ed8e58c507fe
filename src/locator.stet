// Works out which tile and cell each point is in, for a block of points at a time and with vectors.
// The tests have the same rule in plain integers.
import ./grid { Grid, Reading, Sample, Tile }

const block_points = 256

pub type Locator {
  layout: Grid,
  size: Size = 0,

  // The readings that have been added.
  xs: [F64; block_points] = [0.0; block_points],
  ys: [F64; block_points] = [0.0; block_points],
  heights: [F64; block_points] = [0.0; block_points],

  // Their cells, counted from the origin, and their heights in centimeters.
  rows: [Int; block_points] = [0; block_points],
  columns: [Int; block_points] = [0; block_points],
  heights_cm: [Int; block_points] = [0; block_points],
} where size <= block_points

pub fn Locator.new(layout: Grid) -> Locator { Locator { layout } }

pub inline fn Locator.is_full(self) -> Bool { @size == block_points }

pub inline fn Locator.add(edit self, reading: Reading) {
  require not @is_full()

  @xs[@size] = reading.x
  @ys[@size] = reading.y
  @heights[@size] = reading.height
  @size += 1
}

// Visits the points that have been added since the last flush.
pub inline fn Locator.flush<E>(edit self, visit: fn(Tile, Sample) fails E) fails E {
  @find_cells()
  side = @layout.tile_side
  shift = u64(side).trailing_zeros()
  for i in 0..replace(edit @size, 0) {
    (row, column) = (@rows[i], @columns[i])
    cell = (row & (side - 1)) * side + (column & (side - 1))
    visit(
      Tile { row: row >> shift, column: column >> shift },
      Sample { cell: u16(cell), height: u16(@heights_cm[i]) },
    )
  }
}

// Lengths are rounded to the nearest millimeter, and heights from there to the nearest centimeter.
// A height below zero is noise in the ground's level, and counts as ground.
simd fn Locator.find_cells(edit self) {
  per_cell = 1.0 / F64(@layout.cell_mm)
  for i in 0..block_points {
    @rows[i] = floor_quotient(millimeters(@ys[i]), per_cell)
    @columns[i] = floor_quotient(millimeters(@xs[i]), per_cell)
    height = if @heights[i] > 0.0 { @heights[i] } else { 0.0 }
    @heights_cm[i] = floor_quotient(millimeters(height) + 5.0, 0.1)
  }
}

inline fn millimeters(meters: F64) -> F64 { (meters * 1000.0).round_half_even() }

// Divides a whole number below 2^40 by another, given the other's reciprocal. It's exact, because
// the added half keeps the quotient much further from a whole number than rounding can move it.
inline fn floor_quotient(whole: F64, reciprocal: F64) -> Int {
  // AVX2 can't convert floats to 64-bit integers. At this size, a float's bits count in ones.
  shifter = F64(3 << 51)
  Int.wrap((((whole + 0.5) * reciprocal).floor() + shifter).bits() -% shifter.bits())
}
