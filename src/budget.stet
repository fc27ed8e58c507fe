// Divides the memory limit among everything that the program holds. Each part then keeps to its own
// share, by spilling if it has to, so nothing is measured or negotiated while the workers run.
import ./binning
import ./census
import ./grid { Height, TileSide }
import ./ground
import ./locator { FrameSide }
import ./packing { Packing, sample_bytes }
import ./patches
import ./raster_store { level_bytes }
import ./survey
import ./tree_list

// These three are allowances with some room to spare, which test/memory.sh checks. They're for the
// program's code and runtime, a worker's stack and file buffers, and a tile's entries in every
// table and queue.
const runtime_bytes = 4 << 20
const thread_bytes = 1 << 20
const tile_bytes = 512

// The last pass leaves this much unused, since a thread's allocator keeps some of what its
// earlier jobs have freed.
const worker_slack_bytes = 3 << 19
const tile_slack_bytes = 128

// The list's buffer can have spare capacity, and there's another for reading it back.
const tree_bytes = 3 * tree_list.tree_bytes

// A worker's scratch space is for its counts in the census. In the last pass, half is for its
// bins, a quarter for rasters and the rest for its routes.
const min_scratch_bytes = 384 << 10
const max_scratch_bytes = 6 << 20

// The frame has a key for each this many bytes of it, so 12-byte routes take a quarter.
const scratch_per_key = 48

// A bin is spilled and read back in one piece, and larger pieces are no faster. It's an odd number
// of cache lines, so that the bins don't all fall in the same sets.
const max_bin_samples = 257 * 16
const min_bin_samples = 16

// A bin's bounds, and its chain both in the worker and on the board.
const bin_overhead_bytes = 48

const min_batch_points = 256 << 10
const max_batch_canopies = 256

// A block's link, and its place in the free list.
const block_overhead_bytes = 8

// With many more, a worker's bins couldn't have a sample each.
const max_tiles = 1_000_000_000

// Holding more trees than this is no faster than spilling them.
const max_trees = 64 << 10

// A page's gauges are freed once its levels have been worked out. Each has an allowance for its
// entry in a table of pages.
const gauge_page_bytes = patches.page_bytes + 128
const ground_page_bytes = ground.page_bytes + 96

// A large heap is rounded up to pages of 2 MB, in a few places.
const huge_page_slack_bytes = 6 << 20

const part_bytes = 2 << 20

pub data TooLittleMemory { needed: Int }

pub TooLittleMemory is Shown {
  fn text(self) -> LogLine { "--memory has to be at least {@needed.ceil_div(1 << 20)}M" }
}

// The part that's decided before any pass.
pub type Budget {
  limit: Size,
  pub readonly workers: Int,
  scratch_bytes: Int,
  tile_side: TileSide,

  // What the workers leave for the tiles and their contents.
  shared_bytes: Int,
}
  claim 0 < @workers <= 1 << 36
    and min_scratch_bytes <= @scratch_bytes <= max_scratch_bytes
    and 1 << 20 <= @shared_bytes <= 1 << 56
  claim @limit >= least_limit(@tile_side)

// The workers get at most half of the memory, so a low limit may mean fewer of them than `threads`.
pub fn Budget.new(limit: Size, threads: Int, tile_side: TileSide) -> Budget {
  require threads > 0

  claim if limit >= 12 << 20 { succeeds }
  claim if succeeds {
    1 <= result.workers <= threads
      and result.tile_side == tile_side
      and result.limit == limit
      and runtime_bytes
          + result.workers * (thread_bytes + two_windows(tile_side) + result.scratch_bytes)
          + result.shared_bytes
        == limit
  }

  smallest_worker = worker_bytes(tile_side, min_scratch_bytes)
  needed = least_limit(tile_side)
  if limit < needed { fail TooLittleMemory { needed } }

  half = (limit - runtime_bytes) / 2
  workers = min(threads, half / smallest_worker)
  scratch_bytes =
    min(half / workers - worker_bytes(tile_side, 0), max_scratch_bytes).round_down(scratch_per_key)
  shared_bytes = limit - runtime_bytes - workers * worker_bytes(tile_side, scratch_bytes)
  Budget { limit, workers, scratch_bytes, tile_side, shared_bytes }
}

fn least_limit(tile_side: TileSide) -> Int {
  runtime_bytes + 2 * worker_bytes(tile_side, min_scratch_bytes)
}

// While the ground is being found, the workers have no rasters or bins, and it can have their room.
// What's kept of it has to leave enough for the other passes.
pub fn Budget.survey_limits(self) -> survey.Limits {
  claim if result.pages > 0 {
    runtime_bytes
        + result.workers * (thread_bytes + min_scratch_bytes)
        + patches.stripe_count * patches.slab_bytes
        + (result.pages + result.workers * patches.batch_gauges) * gauge_page_bytes
        + result.pages * ground_page_bytes
      <= @limit
  }

  // A worker's batches fit in the least scratch space, and it may add one's pages past the limit.
  each_worker = thread_bytes + min_scratch_bytes + patches.batch_gauges * gauge_page_bytes
  room = @limit - runtime_bytes - @workers * each_worker - patches.stripe_count * patches.slab_bytes
  pages = min(
    (room - min(room / 8, huge_page_slack_bytes)) / (gauge_page_bytes + ground_page_bytes),
    (@limit - least_limit(@tile_side)) / ground_page_bytes,
  )

  survey.Limits {
    workers: @workers,
    part_bytes,
    buffer_bytes: @buffer_bytes(),
    pages: min(pages, max_tiles),
  }
}

// Returns the budget for the other passes, while this many pages of ground are held.
pub fn Budget.beside_ground(self, pages: Size) -> Budget {
  require pages <= @survey_limits().pages

  claim succeeds and result.limit + pages * ground_page_bytes == @limit

  Budget(@limit - pages * ground_page_bytes, @workers, @tile_side)
}

// The rasters are for one job at a time. Smoothing takes the most, as a window may cover nine
// tiles.
fn worker_bytes(tile_side: TileSide, scratch_bytes: Int) -> Int {
  thread_bytes + 18 * raster_bytes(tile_side) + scratch_bytes
}

fn raster_bytes(tile_side: TileSide) -> Int { tile_side * tile_side * level_bytes }

// Each worker's batch has a count for every tile.
fn Budget.bytes_per_tile(self) -> Int { tile_bytes + 4 * @workers }

// The size of one read of the scan or one write of samples. The largest still stays in the cache.
fn Budget.buffer_bytes(self) -> Int { min(@scratch_bytes / 16, 256 << 10) }

// In the census, each worker has a count for every tile in the frame. A tiny scan is done
// sooner with a small one.
pub fn Budget.frame_side(self, scan_bytes: Size) -> FrameSide {
  min(min(@scratch_bytes / scratch_per_key, scan_bytes).isqrt(), locator.max_frame_side)
}

// Bookkeeping can't be spilled, and may take up to three quarters of the shared memory.
pub fn Budget.census_limits(self) -> census.Limits {
  census.Limits {
    workers: @workers,
    part_bytes,
    buffer_bytes: @buffer_bytes(),
    tiles_per_worker: @scratch_bytes / 384,
    tiles: min(3 * @shared_bytes / 4 / @bytes_per_tile(), max_tiles),
  }
}

// How much of each thing the last pass holds in memory.
pub data Shares {
  workers: Int,
  buffer_bytes: Int,
  packing: Packing,
  batch_points: Int,
  batch_canopies: Int,
  bin_samples: Int,
  blocks: u32,
  block_samples: Int,
  holds_every_sample: Bool,
  raster_bytes: Int,
  trees: Int,
}

// After the bookkeeping, trees get up to an eighth, and bins that don't fit in the workers' scratch
// space up to a third. Rasters get up to two thirds of the rest, and unfinished tiles' samples the
// remainder. Memory is only touched when it's used, so a generous limit costs nothing.
pub fn Budget.shares(self, tiles: Size, points: Size, tallest: Height) -> Shares {
  require tiles <= @census_limits().tiles

  claim never panics
  claim 1 <= result.workers <= @workers and result.packing.suits(@tile_side, tallest)

  // The costs are spelled out, so that a slip in the helpers below can't change the claim too.
  claim tiles * (tile_bytes + 4 * @workers)
      + result.trees * tree_bytes
      + result.raster_bytes
      + result.blocks * (result.block_samples * sample_bytes + block_overhead_bytes)
      + result.workers * max(result.bytes_of_bins(tiles) - @scratch_bytes / 2, 0)
    <= @shared_bytes

  // A worker's batch and its group each take no more than half of its room for rasters.
  spec half_room = two_windows(@tile_side) / 2 + @scratch_bytes / 8
  claim result.batch_canopies * (@tile_side * @tile_side * level_bytes) <= half_room
  claim (1 << result.packing.place_bits) * level_bytes <= half_room

  // No share can hide another's excess by being negative, and each has room to work in.
  claim result.trees > 0 and result.raster_bytes >= 0 and result.block_samples > 0
  claim result.blocks > 0 and result.bin_samples > 0 and result.batch_canopies > 0

  // A job that bins or grids has no windows, so each of the two can use some of their room.
  raster_room = 7 * raster_bytes(@tile_side) + @scratch_bytes / 8
  cells = max(tiles, 1) * @tile_side * @tile_side
  group_cells = min(min(raster_room / level_bytes, 2 * cells - 1), packing.max_group_cells)
  packed = Packing(@tile_side, tallest, group_cells)
  groups = packed.group_count(tiles)

  free = @shared_bytes - tiles * @bytes_per_tile()
  (workers, bin_samples) = @size_bins(@workers_with_slack(tiles, free / 3), groups, free / 3)
  trees = min(free / 8 / tree_bytes, max_trees)
  rest = free - trees * tree_bytes - @extra_bin_bytes(workers, groups, bin_samples)
  usable = rest - min(slack_bytes(workers, tiles), rest / 2)
  rasters = min(2 * usable / 3, 4 * tiles * raster_bytes(@tile_side))
  pool_bytes = usable - rasters

  (blocks, block_samples) = size_pool(pool_bytes, groups, points)
  Shares {
    workers,
    buffer_bytes: @buffer_bytes(),
    packing: packed,

    // A batch of a shuffled scan nearly fills each bin once.
    batch_points: max(groups * bin_samples / 8 * 7, min_batch_points),
    batch_canopies: min(raster_room / raster_bytes(@tile_side), max_batch_canopies),
    bin_samples,
    blocks,
    block_samples,
    holds_every_sample: blocks == blocks_for_all(groups, points, block_samples),
    raster_bytes: rasters,
    trees,
  }
}

// Every group may have a partly filled block, so there should be several blocks for each.
fn size_pool(bytes: Size, groups: Size, points: Size) -> (u32, Int) {
  claim result.0 * block_bytes(result.1) <= bytes

  block_samples = (bytes / sample_bytes / (8 * groups + 1)).clamp(16, 1024)
  blocks = min(bytes / block_bytes(block_samples), blocks_for_all(groups, points, block_samples))
  (u32(min(blocks, u32.max_value())), block_samples)
}

fn blocks_for_all(groups: Size, points: Size, block_samples: Int) -> Int {
  points / block_samples + groups + 1
}

fn slack_bytes(workers: Int, tiles: Size) -> Int {
  workers * worker_slack_bytes + tiles * tile_slack_bytes
}

// If the slack doesn't fit in `spare_bytes`, some workers sit out the last pass to make room.
fn Budget.workers_with_slack(self, tiles: Size, spare_bytes: Int) -> Int {
  shortfall = max(slack_bytes(@workers, tiles) - spare_bytes, 0)
  saved_by_each = worker_bytes(@tile_side, @scratch_bytes) + worker_slack_bytes
  max(@workers - shortfall / saved_by_each, 1)
}

// Every worker has a bin for each group. If there are so many that they'd be tiny, there are fewer
// workers.
fn Budget.size_bins(self, most_workers: Int, groups: Size, spare_bytes: Int) -> (Int, Int) {
  proved require 1 <= most_workers <= @workers and groups <= max_tiles
  proved require groups * (sample_bytes + bin_overhead_bytes) <= spare_bytes <= @shared_bytes

  claim 1 <= result.0 <= most_workers and 1 <= result.1 <= max_bin_samples
  claim @extra_bin_bytes(result.0, groups, result.1) <= spare_bytes

  most_samples = min(binning.max_bin_bytes / max(groups, 1) / sample_bytes, max_bin_samples)
  var workers = most_workers
  loop {
    room = (@scratch_bytes / 2 + spare_bytes / workers) / max(groups, 1)
    samples = min((room - bin_overhead_bytes) / sample_bytes, most_samples)
    if samples >= min_bin_samples or workers == 1 { return (workers, samples) }
    workers -= 1
  }
}

// How much the bins need beyond their half of the scratch space.
fn Budget.extra_bin_bytes(self, workers: Int, groups: Size, bin_samples: Int) -> Int {
  workers * max(groups * (bin_samples * sample_bytes + bin_overhead_bytes) - @scratch_bytes / 2, 0)
}

fn block_bytes(block_samples: Int) -> Int { block_samples * sample_bytes + block_overhead_bytes }

// The rest of this file is only used by claims.

// The bytes that smoothing needs, if each of its windows covers nine tiles.
spec fn two_windows(side: TileSide) -> Int { 2 * 9 * (side * side * level_bytes) }

spec fn Shares.bytes_of_bins(self, tiles: Size) -> Int {
  @packing.group_count(tiles) * (@bin_samples * sample_bytes + bin_overhead_bytes)
}
