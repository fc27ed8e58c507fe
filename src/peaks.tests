import ./fixtures { Relief, scatter, window_of }
import ./grid { Point }
import ./model { Canopy, Rules }

fn trees_in_first_tile(canopy: Canopy, rules: Rules, side: Int = 4) -> List<(Int, Int, Int)> {
  means = model.smoothed(canopy, rules.smoothing)
  listed = shortlist(
    window_of(canopy, side, rules.smoothing),
    window_of(means, side, rules.radius, :middle),
    u16(rules.min_height_cm),
  )

  treetops(listed, window_of(means, side, rules.radius, :margin))
    .map(top => (Int(top.cell) / side, Int(top.cell) % side, Int(top.height)))
}

test "a tile has just its share of the whole estate's trees" (
  seed: u64,
  count: u8,
  relief: Relief,
) {
  rules = Rules { smoothing: each(0, 1, 3), radius: each(1, 2, 4), min_height_cm: 300 }
  canopy = model.canopy_of(scatter(seed, count, 7, relief), 1000)
  expect trees_in_first_tile(canopy, rules)
    == model.trees(canopy, rules).filter(((row, column, _)) => 0 <= row < 4 and 0 <= column < 4)
}

test "a tile that's wider than a vector has just its share of the trees" {
  rules = Rules { smoothing: 1, radius: each(1, 2), min_height_cm: 300 }
  strip = scatter(5, 1500, 66, :rough)
    .map(point => Point { ..point, x: point.x + 64_000, y: point.y / 22 })
  canopy = model.canopy_of(strip, 1000)
  expect trees_in_first_tile(canopy, rules, side: 128)
    == model.trees(canopy, rules).filter(((row, column, _)) => 0 <= row and 0 <= column < 128)
}

test "a flat top across a border goes to the tile on its south or west" {
  rules = Rules { smoothing: 0, radius: 1, min_height_cm: 200 }
  for (inside, outside, is_kept) in [
    ((1, 3), (1, 4), true),
    ((3, 1), (4, 1), true),
    ((1, 0), (1, -1), false),
    ((0, 1), (-1, 1), false),
  ] {
    canopy: Canopy = Map.of_pairs([(inside, 900), (outside, 900)])
    expect trees_in_first_tile(canopy, rules).size == Int(is_kept)
  }
}

test "a pulse that passes through the top of a crown doesn't shorten the tree" {
  var canopy = Canopy()
  for cell in 0..25 { canopy[(cell / 5, cell % 5)] = 0 }
  for cell in 0..9 {
    canopy[(1 + cell / 3, 1 + cell % 3)] = if cell == 4 { 0 } else { 2000 }
  }

  expect trees_in_first_tile(canopy, Rules { smoothing: 1, radius: 2, min_height_cm: 200 })
    == [(2, 2, 2000)]
}
