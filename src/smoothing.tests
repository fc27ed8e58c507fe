import ./fixtures { Relief, scatter, window_of }
import ./grid
import ./model

fn smoothed_levels(canopy: Window) -> List<Level> {
  var smoothed = Window(canopy.side, 1)
  smooth(canopy, edit smoothed)
  List.filled_by(canopy.side, row => copy smoothed.middle_row(row)).flatten()
}

fn expect_as_model(canopy: model.Canopy, side: Int, radius: Int) {
  expected = model.smoothed(canopy, radius)
  for cell, level in smoothed_levels(window_of(canopy, side, radius)) {
    height = if level == empty { none } else { some(Int(raster.height_of(level))) }
    expect height == expected.get((cell / side, cell % side))
  }
}

test "a tile is smoothed as the whole estate would be" (seed: u64, count: u8, relief: Relief) {
  expect_as_model(model.canopy_of(scatter(seed, count, 8, relief), 1000), 4, each(0, 1, 2, 4))
}

test "the tallest canopy doesn't overflow the widest smoothing" {
  tallest = raster.level_of(grid.max_height_cm)
  var canopy = Window(16, max_radius)
  levels = List.filled(16 * 16, tallest)
  for direction in 0..9 { fixtures.paste(edit canopy, direction, levels) }
  expect smoothed_levels(canopy).all(level => level == tallest)
}

test "a mean that's just below a whole number is rounded down, however tall the canopy" {
  radius = each(1, max_radius)
  var canopy = model.Canopy()
  for cell in 0..32 * 32 {
    canopy[(cell / 32 - 16, cell % 32 - 16)] = grid.max_height_cm - Int(cell == 15 * 32 + 15)
  }

  window = window_of(canopy, 16, radius)
  expect smoothed_levels(window)[0] == raster.level_of(grid.max_height_cm - 1)
}
