part of smoothing

spec fn Sums.has_size(self, size: Int) -> Bool { @levels.size == size and @weights.size == size }

spec fn Sums.are_of_columns(self, canopy: Window, row: Int, end: Int) -> Bool {
  @has_size(canopy.side + 2 * canopy.margin)
    and every i in 0..@levels.size { @is_of_column(canopy, row, end, i) }
}

spec fn Sums.is_of_column(self, canopy: Window, row: Int, end: Int, i: Int) -> Bool {
  require 0 <= i < min(@levels.size, @weights.size)

  @levels[i] == column_sum(canopy, :levels, row, i - canopy.margin, end)
    and @weights[i] == column_sum(canopy, :weights, row, i - canopy.margin, end)
}

spec fn Sums.are_of_squares(self, canopy: Window, row: Int, end: Int) -> Bool {
  @has_size(canopy.side) and every i in 0..canopy.side { @is_of_square(canopy, row, end, i) }
}

spec fn Sums.is_of_square(self, canopy: Window, row: Int, end: Int, i: Int) -> Bool {
  require 0 <= i < min(@levels.size, @weights.size)

  @levels[i] == square_sum(canopy, :levels, row, i, end)
    and @weights[i] == square_sum(canopy, :weights, row, i, end)
}

// Twice the total of the tapers before `end`.
spec fn twice_tapers(radius: Int, end: Int) -> Int {
  if end <= 0 {
    (radius + end) * (radius + end + 1)
  } else {
    2 * (radius + 1) * (radius + 1) - (radius + 1 - end) * (radius + 2 - end)
  }
}

proof fn tapers_add_up(radius: Int, end: Int) {
  require 0 <= radius <= max_radius, -radius < end <= radius + 1

  claim twice_tapers(radius, end) == twice_tapers(radius, end - 1) + 2 * taper(radius, end - 1)
  claim twice_tapers(radius, end) <= 512
}

proof fn column_sums_fit(canopy: Window, row: Int, column: Int, end: Int) {
  spec levels = column_sum(canopy, :levels, row, column, end)
  spec weights = column_sum(canopy, :weights, row, column, end)

  require canopy.margin <= max_radius, -canopy.margin <= end <= canopy.margin + 1
  decreases end + canopy.margin

  claim 0 <= weights <= levels <= 0xffff * weights
  claim 2 * weights <= twice_tapers(canopy.margin, end) and weights <= 256
  claim if end > 0 and canopy.cell(row, column) != empty { weights > 0 }

  if end > -canopy.margin {
    column_sums_fit(canopy, row, column, end - 1)
    tapers_add_up(canopy.margin, end)
  }
}

proof fn square_sums_fit(canopy: Window, row: Int, column: Int, end: Int) {
  spec levels = square_sum(canopy, :levels, row, column, end)
  spec weights = square_sum(canopy, :weights, row, column, end)

  require canopy.margin <= max_radius, -canopy.margin <= end <= canopy.margin + 1
  decreases end + canopy.margin

  claim 0 <= weights <= levels <= 0xffff * weights
  claim weights <= 128 * twice_tapers(canopy.margin, end) and weights <= 1 << 16
  claim if end > 0 and canopy.cell(row, column) != empty { weights > 0 }

  if end > -canopy.margin {
    square_sums_fit(canopy, row, column, end - 1)
    column_sums_fit(canopy, row, column + end - 1, canopy.margin + 1)
  }
}

// What `smooth_by_one` keeps for a column.
spec fn both_sums(canopy: Window, row: Int, column: Int) -> Int {
  column_sum(canopy, :levels, row, column, 2)
    + (1 << 20) * column_sum(canopy, :weights, row, column, 2)
}

proof fn sums_stay_apart(canopy: Window, row: Int, column: Int, total: u32) {
  spec levels = square_sum(canopy, :levels, row, column, 2)
  spec weights = square_sum(canopy, :weights, row, column, 2)

  require canopy.margin == 1
  require total
    == (
      both_sums(canopy, row, column - 1) + 2 * both_sums(canopy, row, column)
        + both_sums(canopy, row, column + 1)
    ) % (1 << 32)

  claim total & 0xf_ffff == levels and total >> 20 == weights
  claim weights <= 16 and levels <= 0xffff * weights

  column_sums_fit(canopy, row, column - 1, 2)
  column_sums_fit(canopy, row, column, 2)
  column_sums_fit(canopy, row, column + 1, 2)
}
