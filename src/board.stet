// All that the workers share about tiles. It hands out jobs as the schedule releases them, and
// keeps what the jobs produce. Each method runs under one lock, so it only moves data and never
// computes.
import io
import tasks
import ./binning { Batch }
import ./damage { Damage }
import ./peaks { Shortlist }
import ./raster { Level, Margin, Window }
import ./raster_store { Layer, RasterStore }
import ./sample_pool { Extent, SamplePool }
import ./schedule { Schedule, TileId }

// Batches are numbered from the start of the scan.
pub type Job = bin(batch: Int) | grid(TileId) | smooth(TileId) | search(TileId) | stop

// Idle workers wait on this.
pub const job_available = tasks.Notify.new()

pub type State {
  schedule: Schedule,
  pool: SamplePool,
  rasters: RasterStore,
  batches: Int,
  next_batch: Int = 0,
  to_grid: Deque<TileId> = Deque(),
  to_smooth: Deque<TileId> = Deque(),
  to_search: Deque<TileId> = Deque(),
  jobs_in_progress: Int = 0,
  searched_early: Int = 0,
}

pub locked port Board = State {
  take_job,
  take_portion,
  spilled,
  surround,
  take_layer,
  finish_binning,
  finish_gridding,
  finish_smoothing,
  finish_search,
  close,
}

pub fn State.new(
  take plan: Schedule,
  take pool: SamplePool,
  take rasters: RasterStore,
  batches: Int,
) -> State {
  State { schedule: plan, pool, rasters, batches }
}

// Later stages go first, since they lead to freeing memory, and more of the scan is only read when
// no tile is ready. Returns none if the worker has to wait for another's job to finish.
fn State.take_job(edit self) -> Job? {
  job: Job = if @to_search.pop_front() is some(tile) {
    :search(tile)
  } else if @to_smooth.pop_front() is some(tile) {
    :smooth(tile)
  } else if @to_grid.pop_front() is some(tile) {
    :grid(tile)
  } else if @next_batch < @batches {
    :bin(replace(edit @next_batch, @next_batch + 1))
  } else {
    if @jobs_in_progress > 0 { return none }
    job_available.wake_all()
    return :stop
  }

  // A worker that releases jobs comes straight here to take one. Each taker then wakes the next,
  // which is cheaper than waking every idle worker for each job.
  if @to_search.size + @to_smooth.size + @to_grid.size > 0 { job_available.wake_one() }
  @jobs_in_progress += 1
  job
}

fn State.take_portion(edit self, tile: TileId, edit packed: List<u8>) -> Bool {
  @pool.take_portion(tile, edit packed)
}

fn State.spilled(self, tile: TileId) -> Extent fails io.Error { @pool.spilled(tile) }

fn State.surround(self, tile: TileId, layer: Layer, edit window: Window) fails io.Error {
  @rasters.surround(@schedule.neighbors[tile], layer, edit window)
}

fn State.take_layer(edit self, tile: TileId, layer: Layer) -> List<Level> fails io.Error {
  @rasters.remove(tile, layer) else panic("a tile's job comes once, after the one before it")
}

fn State.finish_binning(edit self, batch: Batch, spill: io.File) fails io.Error | Damage {
  for bin in batch.bins {
    count = bin.end - bin.start
    if count > @schedule.missing[bin.tile] { fail Damage { flaw: :changed } }
    @pool.add(bin.tile, batch.samples(bin), spill)
    if @schedule.receive(bin.tile, count) { @to_grid.push_back(bin.tile) }
  }

  @jobs_in_progress -= 1
}

fn State.finish_gridding(edit self, tile: TileId, take canopy: List<Level>, margin: Margin)
    fails io.Error {
  @rasters.put(tile, :canopy, canopy)
  @rasters.cut_rim(tile, margin)
  for ready in @schedule.finish_gridding(tile) { @to_smooth.push_back(ready) }
  @jobs_in_progress -= 1
}

fn State.finish_smoothing(edit self, tile: TileId, take listed: Shortlist, take rim: List<Level>)
    fails io.Error {
  @rasters.put(tile, :shortlist, listed)
  @rasters.put(tile, :smoothed_rim, rim)
  for ready in @schedule.finish_smoothing(tile) { @to_search.push_back(ready) }
  @jobs_in_progress -= 1
}

fn State.finish_search(edit self, tile: TileId) {
  for unused in @schedule.finish_search(tile) { @rasters.release(unused) }
  if @next_batch < @batches { @searched_early += 1 }
  @jobs_in_progress -= 1
}

pub data Statistics {
  // How many tiles were searched while there was still more of the scan to read.
  searched_early: Int,
  most_rasters: Int,
  spilled_sample_bytes: Int,
  spilled_raster_bytes: Int,
}

// Call this once the workers have stopped. It fails if some of the counted points never came.
fn State.close(self) -> Statistics fails Damage {
  if @schedule.missing.any(count => count > 0) { fail Damage { flaw: :changed } }
  if not (@schedule.stages.all(stage => stage == :searched) and @rasters.is_empty()) {
    panic("once all the points have arrived, every tile is searched and freed")
  }

  Statistics {
    searched_early: @searched_early,
    most_rasters: @rasters.most_canopies,
    spilled_sample_bytes: @pool.spilled_bytes,
    spilled_raster_bytes: @rasters.spilled_bytes,
  }
}
