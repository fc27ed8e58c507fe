// Smooths the canopy, so that a crown has one peak and not one for each branch.
//
// Vectors can only divide floats. A mean of levels is always a level, so converting it back never
// really clamps.
import ./raster { Level, Window, empty }

// The weights add up to (radius + 1)^4, and a weighted sum of levels has to fit in 32 bits.
pub const max_radius = 15

// Smooths the middle of `canopy` into the middle of `smoothed`, using its margin as the radius.
//
// Each cell becomes the mean of the square around it, rounded down, with weights that fall off
// linearly along both axes. Empty cells stay empty and are left out of the mean, so a gap in the
// scan neither grows a tree nor pulls down those beside it.
pub fn smooth(canopy: Window, edit smoothed: Window) {
  require canopy.margin <= max_radius, smoothed.side == canopy.side

  if canopy.margin == 1 {
    smooth_by_one(canopy, edit smoothed)
  } else {
    smooth_by_any(canopy, edit smoothed)
  }
}

// With the default radius, a sum of levels is below 2^20, so its weight can be added up in the bits
// above it, and an F32 can divide the two.
simd fn smooth_by_one(canopy: Window, edit smoothed: Window) {
  side = canopy.side
  var by_column = List.filled(side + 2, u32(0))
  for row in 0..side {
    south = canopy.row(row - 1)[..side + 2]
    here = canopy.row(row)[..side + 2]
    north = canopy.row(row + 1)[..side + 2]
    edit sums = by_column[..side + 2]
    for i in 0..side + 2 {
      sums[i] = weighed(south[i]) + 2 * weighed(here[i]) + weighed(north[i])
    }

    edit means = smoothed.middle_row(row)[..side]
    for i in 0..side {
      total = sums[i] +% 2 *% sums[i + 1] +% sums[i + 2]
      mean = F32(i32(total & 0xf_ffff)) / F32(i32(max(total >> 20, 1)))
      means[i] = if here[i + 1] == empty { empty } else { u16(mean.to_int_clamped(0, 0xffff)) }
    }
  }
}

inline fn weighed(level: Level) -> u32 { u32(level) + (u32(min(level, 1)) << 20) }

simd fn smooth_by_any(canopy: Window, edit smoothed: Window) {
  side = canopy.side
  radius = canopy.margin
  var by_column = Sums(canopy.width()), by_square = Sums(side)
  for row in 0..side {
    by_column.clear()
    for step in -radius..=radius {
      by_column.add_levels(canopy.row(row + step), weight(radius, step))
    }

    by_square.clear()
    for step in -radius..=radius {
      by_square.add_sums(by_column, radius + step, weight(radius, step))
    }

    by_square.write_means(canopy.middle_row(row), edit smoothed.middle_row(row))
  }
}

fn weight(radius: Int, step: Int) -> u32 { u32(radius + 1 - step.abs()) }

// Weighted sums for a row of cells. `max_radius` keeps them from overflowing, and the wrapping
// operators below are only there to let the loops use vectors.
type Sums { levels: List<u32>, weights: List<u32> }

fn Sums.new(size: Size) -> Sums {
  Sums { levels: List.filled(size, 0), weights: List.filled(size, 0) }
}

inline fn Sums.clear(edit self) {
  @levels.fill(0)
  @weights.fill(0)
}

inline fn Sums.add_levels(edit self, row: [Level], factor: u32) {
  require @levels.size == row.size, @weights.size == row.size

  for i, level in row {
    @levels[i] +%= factor *% u32(level)
    @weights[i] +%= if level == empty { 0 } else { factor }
  }
}

inline fn Sums.add_sums(edit self, other: Sums, from: Size, factor: u32) {
  add_multiples(edit @levels, other.levels[from..], factor)
  add_multiples(edit @weights, other.weights[from..], factor)
}

inline fn add_multiples(edit totals: [u32], terms: [u32], factor: u32) {
  require totals.size <= terms.size

  for i in 0..totals.size { totals[i] +%= factor *% terms[i] }
}

inline fn Sums.write_means(self, canopy: [Level], edit means: [Level]) {
  require @levels.size == canopy.size, @weights.size == canopy.size, means.size == canopy.size

  for i, level in canopy {
    // Rounding can't carry the quotient of two such numbers up to the next whole one.
    mean = F64(@levels[i]) / F64(max(@weights[i], 1))
    means[i] = if level == empty { empty } else { u16(mean.to_int_clamped(0, 0xffff)) }
  }
}
