// Divides the memory limit among everything that the program holds. Each part then keeps to its own
// share, by spilling if it has to, so nothing is measured or negotiated while the workers run.
import ./census
import ./grid { TileSide }
import ./locator { FrameSide }
import ./raster_store { level_bytes }
import ./sample_pool { sample_bytes }
import ./tree_list

// These three are allowances with some room to spare, which test/memory.sh checks. They're for the
// program's code and runtime, a worker's stack and file buffers, and a tile's entries in every
// table and queue.
const runtime_bytes = 4 << 20
const thread_bytes = 1 << 20
const tile_bytes = 512

// The list's buffer can have spare capacity, and there's another for reading it back.
const tree_bytes = 3 * tree_list.tree_bytes

// A point in a batch is held in scan order and again in its bin, and may have that bin to itself.
const batch_point_bytes = 24
const min_batch_points = 16 << 10
const max_batch_points = 256 << 10

// A block's link, and its place in the free list.
const block_overhead_bytes = 8

// Holding more trees than this is no faster than spilling them.
const max_trees = 64 << 10

pub data TooLittleMemory { needed: Int }

pub TooLittleMemory is Shown {
  fn text(self) -> LogLine { "--memory has to be at least {@needed.ceil_div(1 << 20)}M" }
}

// The part that's decided before the first pass.
pub type Budget {
  pub readonly workers: Int,
  pub readonly batch_points: Int,
  tile_side: TileSide,

  // What the workers leave for the tiles and their contents.
  shared_bytes: Int,
}
  claim @workers > 0 and @shared_bytes > 0

// The workers get at most half of the memory, so a low limit may mean fewer of them than `threads`.
pub fn Budget.new(limit: Size, threads: Int, tile_side: TileSide) -> Budget {
  require threads > 0

  claim if limit >= 12 << 20 { succeeds }
  claim if succeeds {
    1 <= result.workers <= threads
      and result.tile_side == tile_side
      and runtime_bytes
          + result.workers * worker_bytes(tile_side, result.batch_points)
          + result.shared_bytes
        == limit
  }

  smallest_worker = worker_bytes(tile_side, min_batch_points)
  needed = runtime_bytes + 2 * smallest_worker
  if limit < needed { fail TooLittleMemory { needed } }

  half = (limit - runtime_bytes) / 2
  workers = min(threads, half / smallest_worker)
  batch_points =
    min((half / workers - worker_bytes(tile_side, 0)) / batch_point_bytes, max_batch_points)
  shared_bytes = limit - runtime_bytes - workers * worker_bytes(tile_side, batch_points)
  Budget { workers, batch_points, tile_side, shared_bytes }
}

// A search holds two windows, which may each cover nine tiles.
fn worker_bytes(tile_side: TileSide, batch_points: Int) -> Int {
  thread_bytes + 18 * raster_bytes(tile_side) + batch_points * batch_point_bytes
}

fn raster_bytes(tile_side: TileSide) -> Int { tile_side * tile_side * level_bytes }

// Each worker's batch has a count for every tile.
fn Budget.bytes_per_tile(self) -> Int { tile_bytes + 4 * @workers }

// In the first pass, each worker has a count for every tile in the frame. A tiny scan is done
// sooner with a small one.
pub fn Budget.frame_side(self, scan_bytes: Size) -> FrameSide {
  min(min(@batch_points, scan_bytes).isqrt(), locator.max_frame_side)
}

// Bookkeeping can't be spilled, and may take up to three quarters of the shared memory.
pub fn Budget.census_limits(self) -> census.Limits {
  census.Limits {
    workers: @workers,
    part_bytes: 2 << 20,
    tiles_per_worker: @batch_points / 8,
    tiles: 3 * @shared_bytes / 4 / @bytes_per_tile(),
  }
}

// How much of each thing the second pass holds in memory.
pub data Shares {
  workers: Int,
  batch_points: Int,
  blocks: u32,
  block_samples: Int,
  raster_bytes: Int,
  trees: Int,
}

// After the bookkeeping, trees get up to an eighth, rasters up to three eighths, and unfinished
// tiles the rest. None gets more than it could use, so a generous limit costs nothing.
pub fn Budget.shares(self, tiles: Size, points: Size) -> Shares {
  require tiles <= @census_limits().tiles

  claim result.workers == @workers and result.batch_points == @batch_points
  claim tiles * @bytes_per_tile()
      + result.trees * tree_bytes
      + result.raster_bytes
      + result.blocks * block_bytes(result.block_samples)
    <= @shared_bytes

  free = @shared_bytes - tiles * @bytes_per_tile()
  trees = min(free / 8 / tree_bytes, max_trees)
  rasters = 3 * free / 8
  pool_bytes = free - trees * tree_bytes - rasters

  // Every tile may have a partly filled block, so there should be several blocks for each.
  block_samples = (pool_bytes / sample_bytes / (8 * tiles + 1)).clamp(16, 1024)
  blocks = min(pool_bytes / block_bytes(block_samples), points / block_samples + tiles + 1)
  Shares {
    workers: @workers,
    batch_points: @batch_points,
    blocks: u32(min(blocks, u32.max_value())),
    block_samples,
    raster_bytes: rasters,
    trees,
  }
}

fn block_bytes(block_samples: Int) -> Int { block_samples * sample_bytes + block_overhead_bytes }
