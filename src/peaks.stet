// Finds the treetops in one tile. A tile only reports tops in its own cells, and sees the same
// surroundings as its neighbors do, so a crown that spans a border is reported by just one of them.
//
// A top is the highest smoothed cell in a circle, whose radius is the margin of the windows. It's
// looked for in two steps, so that a tile's rasters needn't be kept while it waits for its
// neighbors.
part proofs/peaks

import masks
import ./grid { Height, Sample }
import ./raster { Level, Margin, Window, empty }

// Each entry is three numbers: a cell, its smoothed level and the height of its tree.
pub type Shortlist = List<u16>

// Lists the cells that no other cell of this tile outranks. The margin of `smoothed` is empty.
// Smoothing lowers a top, so its height is taken from `canopy`.
pub simd fn shortlist(canopy: Window, smoothed: Window, min_height: Height) -> Shortlist {
  require canopy.side == smoothed.side, smoothed.margin >= 1

  claim is_shortlist(result, canopy, smoothed, min_height, smoothed.side * smoothed.side)

  side = smoothed.side
  circle = circle_of(smoothed.margin)
  var listed = Shortlist(), candidates = List.filled(side.round_up(64), u8(0))
  for row in 0..side {
    // The rows so far have been listed in full.
    invariant is_shortlist(listed, canopy, smoothed, min_height, row * side)
    invariant every column in side..candidates.size { candidates[column] == 0 }

    mark_candidates(smoothed, row, edit candidates[..side])
    spec var done = 0
    for word in 0..candidates.size / 64 {
      invariant 0 <= done <= min(64 * word, side)
        and every column in done..64 * word { candidates[column] == 0 }

      var left = masks.bitmask_x64(k => candidates[64 * word + k] != 0)
      while left != 0 {
        invariant 0 <= done <= min(64 * word + 64, side)
          and every column in done..64 * word { candidates[column] == 0 }
        invariant every k in 0..64 {
          has_bit(left, k) == (64 * word + k >= done and candidates[64 * word + k] != 0)
        }

        invariant is_shortlist(listed, canopy, smoothed, min_height, row * side + done)

        column = 64 * word + masks.first_set_bit(left)
        prove every skipped in done..column { candidates[skipped] == 0 } by {
          prove skipped < 64 * word or not has_bit(left, skipped - 64 * word)
        }

        proof skipping_loses_nothing(listed, canopy, smoothed, min_height, row, done, column)
        consider(edit listed, canopy, smoothed, min_height, circle, row, column)
        spec done = column + 1
        left = masks.clear_first_set_bit(left)
      }

      prove every skipped in done..64 * word + 64 { candidates[skipped] == 0 }
    }

    proof skipping_loses_nothing(listed, canopy, smoothed, min_height, row, done, side)
  }

  listed
}

inline fn consider(
  edit listed: Shortlist,
  canopy: Window,
  smoothed: Window,
  min_height: Height,
  circle: [Int],
  row: Int,
  column: Int,
) {
  spec cell = row * smoothed.side + column
  proved require 0 <= row < smoothed.side and 0 <= column < smoothed.side
  proved require is_circle(circle, smoothed.margin) and smoothed.cell(row, column) != empty
  proved require is_shortlist(listed, canopy, smoothed, min_height, cell)

  claim is_shortlist(listed, canopy, smoothed, min_height, cell + 1)

  proof index_splits(row, column, smoothed.side)
  level = smoothed.at(row, column)
  if not is_peak(smoothed, circle, row, column, level) { return }
  height = raster.height_of(tallest_near(canopy, row, column))
  if height >= min_height {
    listed.extend([u16(row * smoothed.side + column), level, height])
  }
}

// Returns the cells of the shortlist that no neighbor's cell outranks either. `around` has the
// neighbors' smoothed cells in its margin, and its middle is empty.
pub fn treetops(listed: [u16], around: Window) -> List<Sample> {
  claim if has_empty_middle(around) and has_levels(listed) {
    are_survivors(result, listed, around, listed.size / 3)
  }

  (side, radius) = (around.side, around.margin)
  circle = circle_of(radius)
  var tops = List<Sample>()
  for index in 0..listed.size / 3 {
    invariant if has_empty_middle(around) and has_levels(listed) {
      are_survivors(tops, listed, around, index)
    }

    entry = listed.chunk(index, 3)
    (row, column) = (Int(entry[0]) / side, Int(entry[0]) % side)
    is_inland = radius <= min(row, column) and max(row, column) < side - radius

    // An inland cell's circle has none of the neighbors' cells in it.
    prove if is_inland and has_empty_middle(around) and has_levels(listed) {
      is_unbeaten(around, row, column, entry[1])
    }

    if is_inland or is_peak(around, circle, row, column, entry[1]) {
      tops.push(Sample { cell: entry[0], height: entry[2] })
    }
  }

  tops
}

// Marks the cells of a row that don't yield to any that's next to them and in their circle. That
// rules out most cells, and all the empty ones, without a branch.
inline fn mark_candidates(smoothed: Window, row: Int, edit candidates: [u8]) {
  proved require smoothed.margin >= 1

  claim every column, mark in candidates { is_fair_mark(mark, smoothed, row, column) }

  size = candidates.size
  south = smoothed.row(row - 1)[smoothed.margin - 1..][..size + 2]
  here = smoothed.row(row)[smoothed.margin - 1..][..size + 2]
  north = smoothed.row(row + 1)[smoothed.margin - 1..][..size + 2]
  corners: Level = if smoothed.margin > 1 { 0xffff } else { 0 }
  for i in 0..size {
    invariant every column in 0..i { is_fair_mark(candidates[column], smoothed, row, column) }

    before = max(max(south[i + 1], here[i]), max(south[i], south[i + 2]) & corners)
    after = max(max(north[i + 1], here[i + 2]), max(north[i], north[i + 2]) & corners)
    candidates[i] = u8((here[i + 1] > before) & (here[i + 1] >= after))
    proof a_top_beats_those_beside_it(smoothed, row, i)
  }
}

// Returns how far each row of a circle reaches to the east and the west.
fn circle_of(radius: Margin) -> List<Int> {
  claim is_circle(result, radius)

  List.filled_by(2 * radius + 1, row => (radius * radius - (row - radius).pow(2)).isqrt())
}

inline fn is_peak(smoothed: Window, circle: [Int], row: Int, column: Int, level: Level) -> Bool {
  proved require is_circle(circle, smoothed.margin)

  claim result == is_unbeaten(smoothed, row, column, level)

  for index, reach in circle {
    invariant every north in -smoothed.margin..index - smoothed.margin {
      every east in -smoothed.margin..=smoothed.margin {
        not is_beaten_from(smoothed, row, column, level, north, east)
      }
    }

    north = index - smoothed.margin
    prove every east in -smoothed.margin..=smoothed.margin {
      is_within(smoothed.margin, north, east) == (-reach <= east <= reach)
    }

    for step, rival in smoothed.cells_near(row + north, column, reach) {
      invariant every east in -smoothed.margin..step - reach {
        not is_beaten_from(smoothed, row, column, level, north, east)
      }

      if rival >= level and yields_to(level, rival, north, step - reach) { return false }
    }
  }

  true
}

// A tie goes to the cell that's further south, and then further west. That doesn't depend on which
// tile is asking, so a flat top across a border is neither lost nor counted twice.
fn yields_to(level: Level, rival: Level, north: Int, east: Int) -> Bool {
  rival > level or (rival == level and (north < 0 or (north == 0 and east < 0)))
}

inline fn tallest_near(canopy: Window, row: Int, column: Int) -> Level {
  claim is_tallest_near(canopy, row, column, result)

  var tallest = empty
  for north in -canopy.margin..canopy.margin + 1 {
    for step, level in canopy.cells_near(row + north, column, canopy.margin) {
      invariant every done in -canopy.margin..north {
        every east in -canopy.margin..=canopy.margin {
          canopy.cell(row + done, column + east) <= tallest
        }
      }

      invariant every east in -canopy.margin..step - canopy.margin {
        canopy.cell(row + north, column + east) <= tallest
      }

      invariant tallest == empty or has_level_near(canopy, row, column, tallest)

      tallest = max(tallest, level)
    }
  }

  tallest
}

pub proof fn exactly_one_of_two_cells_yields(first: Level, second: Level, north: i32, east: i32) {
  require north != 0 or east != 0

  claim yields_to(first, second, north, east) != yields_to(second, first, -north, -east)
}

// The two steps find just the trees that one search of the `whole` window would, each once and in
// order, with their heights.
pub proof fn two_steps_find_what_one_search_would(
  canopy: Window,
  whole: Window,
  own: Window,
  around: Window,
  min_height: Height,
) {
  require is_split(whole, own, around), canopy.side == whole.side, whole.margin >= 1

  claim if shortlist(canopy, own, min_height) returns listed
      and treetops(listed, around) returns tops {
    tops.map(top => Int(top.cell))
        == trees_before(canopy, whole, min_height, whole.side * whole.side)
      and every top in tops {
        is_tallest_near(canopy, top.cell / whole.side, top.cell % whole.side, top.height + 1)
      }
  }

  if shortlist(canopy, own, min_height) returns listed and treetops(listed, around) returns tops {
    survivors_are_the_trees(tops, listed, canopy, whole, own, around, min_height)
  }
}

// Two tiles that see the same two cells, within the radius of each other, don't both take theirs
// for a top.
pub proof fn no_top_is_near_another(
  a: Window,
  b: Window,
  row_a: i32,
  column_a: i32,
  row_b: i32,
  column_b: i32,
  north: i32,
  east: i32,
) {
  require a.margin == b.margin, is_within(a.margin, north, east), north != 0 or east != 0
  require a.cell(row_a + north, column_a + east) == b.cell(row_b, column_b)
  require b.cell(row_b - north, column_b - east) == a.cell(row_a, column_a)

  claim not (is_top(a, row_a, column_a) and is_top(b, row_b, column_b))

  prove is_beaten_from(a, row_a, column_a, a.cell(row_a, column_a), north, east)
    or is_beaten_from(b, row_b, column_b, b.cell(row_b, column_b), -north, -east)
}

// The rest of this file says what a tree is, for the claims. It follows README.md.

// The cells below `end` that are trees. A tile's cells are numbered row by row.
spec fn trees_before(canopy: Window, smoothed: Window, min_height: Height, end: Int) -> [Int] {
  range_list(0, end).filter(
    cell => is_tree(canopy, smoothed, min_height, cell / smoothed.side, cell % smoothed.side)
  )
}

spec fn is_tree(
  canopy: Window,
  smoothed: Window,
  min_height: Height,
  row: Int,
  column: Int,
) -> Bool {
  is_top(smoothed, row, column) and not is_none_above(canopy, row, column, min_height)
}

spec fn is_top(smoothed: Window, row: Int, column: Int) -> Bool {
  level = smoothed.cell(row, column)
  level != empty and is_unbeaten(smoothed, row, column, level)
}

spec fn is_unbeaten(smoothed: Window, row: Int, column: Int, level: Level) -> Bool {
  every north in -smoothed.margin..=smoothed.margin {
    every east in -smoothed.margin..=smoothed.margin {
      not is_beaten_from(smoothed, row, column, level, north, east)
    }
  }
}

spec fn is_beaten_from(
  smoothed: Window,
  row: Int,
  column: Int,
  level: Level,
  north: Int,
  east: Int,
) -> Bool {
  rival = smoothed.cell(row + north, column + east)
  comes_first = if north != 0 { north < 0 } else { east < 0 }
  is_within(smoothed.margin, north, east)
    and if comes_first { rival >= level } else { rival > level }
}

spec fn is_within(radius: Int, north: Int, east: Int) -> Bool {
  north * north + east * east <= radius * radius
}

spec fn is_tallest_near(canopy: Window, row: Int, column: Int, level: Int) -> Bool {
  is_none_above(canopy, row, column, level)
    and (level == empty or has_level_near(canopy, row, column, level))
}

// These two are about the cell's smoothing square.
spec fn is_none_above(canopy: Window, row: Int, column: Int, level: Int) -> Bool {
  every north in -canopy.margin..=canopy.margin {
    every east in -canopy.margin..=canopy.margin {
      canopy.cell(row + north, column + east) <= level
    }
  }
}

spec fn has_level_near(canopy: Window, row: Int, column: Int, level: Int) -> Bool {
  any north in -canopy.margin..=canopy.margin {
    any east in -canopy.margin..=canopy.margin { canopy.cell(row + north, column + east) == level }
  }
}

// `own` has the middle of `whole`, and `around` has its margin. The rest of each is empty.
spec fn is_split(whole: Window, own: Window, around: Window) -> Bool {
  (side, margin) = (whole.side, whole.margin)
  own.side == side
    and own.margin == margin
    and around.side == side
    and around.margin == margin
    and every row in -margin..side + margin {
      every column in -margin..side + margin {
        if 0 <= row < side and 0 <= column < side {
          own.cell(row, column) == whole.cell(row, column) and around.cell(row, column) == empty
        } else {
          own.cell(row, column) == empty and around.cell(row, column) == whole.cell(row, column)
        }
      }
    }
}
