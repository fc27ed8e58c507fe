part of peaks

// It has an entry for each cell below `end` that's a tree, as far as `smoothed` shows.
spec fn is_shortlist(
  listed: [u16],
  canopy: Window,
  smoothed: Window,
  min_height: Height,
  end: Int,
) -> Bool {
  cells = trees_before(canopy, smoothed, min_height, end)
  listed.size == 3 * cells.size and every i, cell in cells {
    (row, column) = (cell / smoothed.side, cell % smoothed.side)
    listed[3 * i] == cell
      and listed[3 * i + 1] == smoothed.cell(row, column)
      and is_tallest_near(canopy, row, column, listed[3 * i + 2] + 1)
  }
}

// The tops are those of the first `count` entries that no cell of `around` outranks.
spec fn are_survivors(tops: [Sample], listed: [u16], around: Window, count: Int) -> Bool {
  kept = range_list(0, count).filter(i => survives(listed, around, i))
  tops.size == kept.size and every n, i in kept {
    listed.get(3 * i) == tops[n].cell and listed.get(3 * i + 2) == tops[n].height
  }
}

spec fn survives(listed: [u16], around: Window, i: Int) -> Bool {
  0 <= i < listed.size / 3
    and is_unbeaten(
      around,
      listed[3 * i] / around.side,
      listed[3 * i] % around.side,
      listed[3 * i + 1],
    )
}

spec fn has_levels(listed: [u16]) -> Bool {
  every i in 0..listed.size / 3 { listed[3 * i + 1] != empty }
}

spec fn has_empty_middle(window: Window) -> Bool {
  every row in 0..window.side {
    every column in 0..window.side { window.cell(row, column) == empty }
  }
}

spec fn is_circle(circle: [Int], radius: Int) -> Bool {
  circle.size == 2 * radius + 1 and every index, reach in circle {
    0 <= reach
      and is_within(radius, index - radius, reach)
      and not is_within(radius, index - radius, reach + 1)
  }
}

spec fn is_fair_mark(mark: u8, smoothed: Window, row: Int, column: Int) -> Bool {
  if mark == 0 { not is_top(smoothed, row, column) } else { smoothed.cell(row, column) != empty }
}

proof fn a_top_beats_those_beside_it(smoothed: Window, row: Int, column: Int) {
  spec level = smoothed.cell(row, column)

  require smoothed.margin >= 1

  claim if is_top(smoothed, row, column) {
    max(smoothed.cell(row - 1, column), smoothed.cell(row, column - 1)) < level
      and max(smoothed.cell(row + 1, column), smoothed.cell(row, column + 1)) <= level
      and if smoothed.margin > 1 {
        max(smoothed.cell(row - 1, column - 1), smoothed.cell(row - 1, column + 1)) < level
          and max(smoothed.cell(row + 1, column - 1), smoothed.cell(row + 1, column + 1)) <= level
      }
  }
}

proof fn skipping_loses_nothing(
  listed: [u16],
  canopy: Window,
  smoothed: Window,
  min_height: Height,
  row: Int,
  from: Int,
  to: Int,
) {
  require 0 <= row, 0 <= from <= to <= smoothed.side
  require every column in from..to { not is_top(smoothed, row, column) }
  require is_shortlist(listed, canopy, smoothed, min_height, row * smoothed.side + from)
  decreases to - from

  claim is_shortlist(listed, canopy, smoothed, min_height, row * smoothed.side + to)

  if from < to {
    skipping_loses_nothing(listed, canopy, smoothed, min_height, row, from, to - 1)
  }
}

proof fn circle_splits(whole: Window, own: Window, around: Window, row: Int, column: Int) {
  spec level = whole.cell(row, column)

  require is_split(whole, own, around), 0 <= row < whole.side, 0 <= column < whole.side

  claim own.cell(row, column) == level
  claim is_top(whole, row, column)
    == (is_top(own, row, column) and is_unbeaten(around, row, column, level))
}

proof fn filtering_twice(
  listed: [u16],
  canopy: Window,
  whole: Window,
  own: Window,
  around: Window,
  min_height: Height,
  end: Int,
) {
  spec cells = trees_before(canopy, own, min_height, end)

  require is_split(whole, own, around),
    0 <= end <= whole.side * whole.side,
    3 * cells.size <= listed.size
  require every i, cell in cells {
    listed[3 * i] == cell and listed[3 * i + 1] == own.cell(cell / own.side, cell % own.side)
  }

  decreases end

  claim range_list(0, cells.size)
      .filter(i => survives(listed, around, i))
      .map(i => Int(listed.get(3 * i) else 0))
    == trees_before(canopy, whole, min_height, end)

  if end > 0 {
    prove trees_before(canopy, own, min_height, end - 1).is_prefix_of(cells)
    filtering_twice(listed, canopy, whole, own, around, min_height, end - 1)
    quotient_bound(end - 1, whole.side, whole.side)
    circle_splits(whole, own, around, (end - 1) / whole.side, (end - 1) % whole.side)
  }
}

proof fn survivors_are_the_trees(
  tops: [Sample],
  listed: [u16],
  canopy: Window,
  whole: Window,
  own: Window,
  around: Window,
  min_height: Height,
) {
  require is_split(whole, own, around),
    is_shortlist(listed, canopy, own, min_height, own.side * own.side)
  require if has_empty_middle(around) and has_levels(listed) {
    are_survivors(tops, listed, around, listed.size / 3)
  }

  claim tops.map(top => Int(top.cell))
    == trees_before(canopy, whole, min_height, whole.side * whole.side)
  claim every top in tops {
    is_tallest_near(canopy, top.cell / whole.side, top.cell % whole.side, top.height + 1)
  }

  prove has_empty_middle(around)
  prove has_levels(listed)

  filtering_twice(listed, canopy, whole, own, around, min_height, own.side * own.side)
  kept = range_list(0, listed.size / 3).filter(i => survives(listed, around, i))
  prove tops.map(top => Int(top.cell)) == kept.map(i => Int(listed.get(3 * i) else 0))
}
