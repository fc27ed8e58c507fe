// Smooths the canopy, so that a crown has one peak and not one for each branch.
//
// Vectors can only divide floats. Each sum has a half added first, which keeps the quotient so far
// from a whole number that rounding can't carry it past one.
part proofs/smoothing

import ./raster { Level, Window, empty }

// The weights add up to (radius + 1)^4, and a weighted sum of levels has to fit in 32 bits.
pub const max_radius = 15

// Smooths the middle of `canopy` into the middle of `smoothed`, using its margin as the radius.
//
// Each cell becomes the mean of the square around it, rounded down, with weights that fall off
// linearly along both axes. Empty cells stay empty and are left out of the mean, so a gap in the
// scan neither grows a tree nor pulls down those beside it.
pub fn smooth(canopy: Window, edit smoothed: Window) {
  require canopy.margin <= max_radius, smoothed.side == canopy.side

  claim is_smoothed(canopy, old smoothed, smoothed, canopy.side)

  if canopy.margin == 1 {
    smooth_by_one(canopy, edit smoothed)
  } else {
    smooth_by_any(canopy, edit smoothed)
  }
}

// With the default radius, a sum of levels is below 2^20, so its weight can be added up in the bits
// above it, and an F32 can divide the two.
simd fn smooth_by_one(canopy: Window, edit smoothed: Window) {
  proved require canopy.margin == 1 and smoothed.side == canopy.side

  claim is_smoothed(canopy, old smoothed, smoothed, canopy.side)

  side = canopy.side
  var by_column = List.filled(side + 2, u32(0))
  for row in 0..side {
    invariant is_smoothed(canopy, old smoothed, smoothed, row)

    smooth_row_by_one(
      canopy,
      row,
      edit by_column[..side + 2],
      edit smoothed.middle_row(row)[..side],
    )
  }
}

inline fn smooth_row_by_one(canopy: Window, row: Int, edit sums: [u32], edit means: [Level]) {
  require means.size == canopy.side, sums.size == canopy.side + 2
  proved require canopy.margin == 1

  claim every column, level in means { level == mean_at(canopy, row, column) }

  side = canopy.side
  south = canopy.row(row - 1)[..side + 2]
  here = canopy.row(row)[..side + 2]
  north = canopy.row(row + 1)[..side + 2]
  for i in 0..side + 2 {
    invariant every j in 0..i { sums[j] == both_sums(canopy, row, j - 1) }

    sums[i] = weighed(south[i]) + 2 * weighed(here[i]) + weighed(north[i])
  }

  for i in 0..side {
    invariant every j in 0..i { means[j] == mean_at(canopy, row, j) }

    total = sums[i] +% 2 *% sums[i + 1] +% sums[i + 2]
    proof sums_stay_apart(canopy, row, i, total)
    mean = small_quotient(total & 0xf_ffff, max(total >> 20, 1))
    means[i] = if here[i + 1] == empty { empty } else { mean }
  }
}

inline fn weighed(level: Level) -> u32 { u32(level) + (u32(min(level, 1)) << 20) }

inline fn small_quotient(sum: u32, weights: u32) -> Level {
  proved require 1 <= weights <= 16 and sum <= 0xffff * weights

  claim result == sum / weights

  u16(((F32(i32(sum)) + 0.5) / F32(i32(weights))).to_int_clamped(0, 0xffff))
}

simd fn smooth_by_any(canopy: Window, edit smoothed: Window) {
  proved require canopy.margin <= max_radius and smoothed.side == canopy.side

  claim is_smoothed(canopy, old smoothed, smoothed, canopy.side)

  var by_column = Sums(canopy.width()), by_square = Sums(canopy.side)
  for row in 0..canopy.side {
    invariant is_smoothed(canopy, old smoothed, smoothed, row)

    by_column.sum_columns(canopy, row)
    by_square.sum_squares(by_column, canopy, row)
    by_square.write_means(canopy, row, edit smoothed.middle_row(row))
  }
}

fn weight(radius: Int, step: Int) -> u32 { u32(radius + 1 - step.abs()) }

// Weighted sums for a row of cells. They never overflow, and the wrapping operators below are only
// there to let the loops use vectors.
type Sums { levels: List<u32>, weights: List<u32> }

fn Sums.new(size: Size) -> Sums {
  Sums { levels: List.filled(size, 0), weights: List.filled(size, 0) }
}

inline fn Sums.clear(edit self) {
  @levels.fill(0)
  @weights.fill(0)
}

inline fn Sums.sum_columns(edit self, canopy: Window, row: Int) {
  proved require canopy.margin <= max_radius and @has_size(canopy.side + 2 * canopy.margin)

  claim @are_of_columns(canopy, row, canopy.margin + 1)

  @clear()
  for step in -canopy.margin..canopy.margin + 1 {
    invariant @are_of_columns(canopy, row, step)

    @add_levels(canopy.row(row + step), weight(canopy.margin, step))
    prove every i in 0..@levels.size { @is_of_column(canopy, row, step + 1, i) } by {
      column_sums_fit(canopy, row, i - canopy.margin, step + 1)
    }
  }
}

inline fn Sums.sum_squares(edit self, by_column: Sums, canopy: Window, row: Int) {
  proved require canopy.margin <= max_radius and @has_size(canopy.side)
  proved require by_column.are_of_columns(canopy, row, canopy.margin + 1)

  claim @are_of_squares(canopy, row, canopy.margin + 1)

  @clear()
  for step in -canopy.margin..canopy.margin + 1 {
    invariant @are_of_squares(canopy, row, step)

    @add_sums(by_column, canopy.margin + step, weight(canopy.margin, step))
    prove every i in 0..@levels.size { @is_of_square(canopy, row, step + 1, i) } by {
      square_sums_fit(canopy, row, i, step + 1)
    }
  }
}

inline fn Sums.add_levels(edit self, row: [Level], factor: u32) {
  require @levels.size == row.size, @weights.size == row.size

  claim @levels.size == row.size and @weights.size == row.size
  claim every i, level in row {
    @levels[i] == u32.wrap(old @levels[i] + factor * level)
      and @weights[i] == u32.wrap(old @weights[i] + factor * Int(level != empty))
  }

  for i, level in row {
    @levels[i] +%= factor *% u32(level)
    @weights[i] +%= if level == empty { 0 } else { factor }
  }
}

inline fn Sums.add_sums(edit self, other: Sums, from: Size, factor: u32) {
  add_multiples(edit @levels, other.levels[from..], factor)
  add_multiples(edit @weights, other.weights[from..], factor)
}

inline fn add_multiples(edit totals: [u32], terms: [u32], factor: u32) {
  require totals.size <= terms.size

  claim every i, total in totals { total == old totals[i] +% factor *% terms[i] }

  for i in 0..totals.size { totals[i] +%= factor *% terms[i] }
}

inline fn Sums.write_means(self, canopy: Window, row: Int, edit means: [Level]) {
  require @levels.size == canopy.side, @weights.size == canopy.side, means.size == canopy.side
  proved require canopy.margin <= max_radius and @are_of_squares(canopy, row, canopy.margin + 1)

  claim every column, level in means { level == mean_at(canopy, row, column) }

  for i, level in canopy.row(row)[canopy.margin..][..canopy.side] {
    proof square_sums_fit(canopy, row, i, canopy.margin + 1)
    mean = quotient(@levels[i], max(@weights[i], 1))
    means[i] = if level == empty { empty } else { mean }
  }
}

inline fn quotient(sum: u32, weights: u32) -> Level {
  proved require 1 <= weights <= 1 << 16 and sum <= 0xffff * weights

  claim result == sum / weights

  u16(((F64(sum) + 0.5) / F64(weights)).to_int_clamped(0, 0xffff))
}

// The rest of this file is only used by claims.

// The first `rows` of the middle have their means, and every other cell is as it was.
spec fn is_smoothed(canopy: Window, before: Window, after: Window, rows: Int) -> Bool {
  after.side == before.side
    and after.margin == before.margin
    and every row in -after.margin..after.side + after.margin {
      every column in -after.margin..after.side + after.margin {
        after.cell(row, column)
          == if 0 <= row < rows and 0 <= column < after.side {
            mean_at(canopy, row, column)
          } else {
            before.cell(row, column)
          }
      }
    }
}

spec fn mean_at(canopy: Window, row: Int, column: Int) -> Int {
  if canopy.cell(row, column) == empty { return empty }
  end = canopy.margin + 1
  square_sum(canopy, :levels, row, column, end)
    / max(square_sum(canopy, :weights, row, column, end), 1)
}

// What's added up, for each cell that isn't empty: its level, or 1.
spec type Amount = levels | weights

// The weighted sum of the square around a cell, as far as the column that's `end` to its east.
spec fn square_sum(canopy: Window, amount: Amount, row: Int, column: Int, end: Int) -> Int {
  range_list(-canopy.margin, end).sum(east => {
    taper(canopy.margin, east) * column_sum(canopy, amount, row, column + east, canopy.margin + 1)
  })
}

// The same for one column, as far as the row that's `end` to its north.
spec fn column_sum(canopy: Window, amount: Amount, row: Int, column: Int, end: Int) -> Int {
  range_list(-canopy.margin, end).sum(north => {
    level = canopy.cell(row + north, column)
    taper(canopy.margin, north) * if amount == :levels { Int(level) } else { Int(level != empty) }
  })
}

spec fn taper(radius: Int, step: Int) -> Int { radius + 1 - max(step, -step) }

// Smoothing never makes a gap in the canopy, and never fills one.
pub proof fn just_the_empty_cells_stay_empty(canopy: Window, row: Int, column: Int) {
  require canopy.margin <= max_radius

  claim (mean_at(canopy, row, column) == empty) == (canopy.cell(row, column) == empty)

  square_sums_fit(canopy, row, column, canopy.margin + 1)
}
