test "the least memory that the budget asks for is enough, and a byte less isn't" {
  side = each(1, 16, 256)
  needed = Budget(0, 4, side).workers catch TooLittleMemory(refusal) { refusal.needed }
  expect Budget(needed, 4, side).workers == 1
  expect Budget(needed - 1, 4, side) fails TooLittleMemory { .. }
}

test "every part has some room, even with the most tiles that are allowed" (
  extra: u32,
  threads: u8,
) {
  budget = Budget((12 << 20) + Int(extra), Int(threads) + 1, each(1, 16, 256))
  shares =
    budget.shares(each(0, 1, budget.census_limits().tiles), each(0, 1 << 40), each(0, 60_000))
  expect shares.blocks > 0 and shares.trees > 0 and shares.bin_samples > 0
  expect shares.batch_points >= min_batch_points and shares.batch_canopies > 0
}

test "bins have room even when their overhead alone is more than 32 bits can count" {
  budget = Budget(128 << 30, 4, 256)
  tiles = budget.census_limits().tiles
  samples = budget.shares(tiles, 1 << 40, 60_000).bin_samples
  expect samples > 0 and tiles * samples * sample_bytes <= binning.max_bin_bytes
}

test "a small scan takes little of a huge limit" {
  shares = Budget(1 << 50, 4, 256).shares(3, 5000, 2400)
  expect shares.workers == 4 and shares.blocks == 6 and shares.holds_every_sample
  expect shares.raster_bytes == 12 * raster_bytes(256)
}

test "many tiles in little memory leave room for fewer workers" {
  budget = Budget(64 << 20, 16, 16)
  expect budget.workers == 16 and budget.shares(31_000, 1 << 30, 2400).workers == 10
  expect Budget(64 << 20, 4, 256).shares(1500, 1 << 30, 2400).workers == 4
}

expect Budget(80 << 20, 16, 8).census_limits().tiles >= 51_883

test "the most ground that's allowed leaves a budget for the other passes" (
  extra: u32,
  threads: u8,
) {
  budget = Budget((12 << 20) + Int(extra), Int(threads) + 1, each(1, 16, 256))
  pages = budget.survey_limits().pages
  expect pages > 1000 and budget.beside_ground(pages).census_limits().tiles > 1000
}

// An estate 5 km wide touches up to 158 pages each way, and 41 tiles.
test "64M on four threads has room for the ground of a square estate 5 km wide" {
  budget = Budget(64 << 20, 4, 256)
  expect budget.survey_limits().pages >= 158 * 158
  expect budget.beside_ground(158 * 158).shares(41 * 41, 400_000_000, 6000).workers == 4
}
