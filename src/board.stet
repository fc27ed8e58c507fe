// All that the workers share about tiles. It hands out jobs as the schedule releases them, and
// keeps what the jobs produce. Each method runs under one lock, so it does little more than
// copy data.
import io
import tasks
import ./damage { Damage }
import ./packing { Group, Packing }
import ./peaks { Shortlist }
import ./raster { Level, Margin, Window }
import ./raster_store { Layer, RasterStore }
import ./sample_pool { SamplePool }
import ./sample_spill { Chain, SampleSpill }
import ./schedule { Schedule, TileId }

// Batches are numbered from the start of the scan. Gridding a group's sealed tiles uses up all of
// the group's samples, so its other tiles get the beginnings of their rasters too.
pub type Job =
  | bin(batch: Int)
  | grid(Group, sealed: List<TileId>)
  | smooth(TileId)
  | search(TileId)
  | stop

// Idle workers wait on this.
pub const job_available = tasks.Notify.new()

// A group has one job at a time. Tiles that are sealed meanwhile wait for its next.
type Gridding { sealed: List<TileId> = [], is_busy: Bool = false }

pub type State {
  schedule: Schedule,
  packing: Packing,
  pool: SamplePool,
  rasters: RasterStore,
  groups: List<Gridding>,

  // What each worker has spilled, for each group and in all.
  chains: List<List<Chain>>,
  spilled_bytes: List<Int>,
  batches: Int,
  next_batch: Int = 0,
  to_grid: Deque<Group> = Deque(),
  to_smooth: Deque<TileId> = Deque(),
  to_search: Deque<TileId> = Deque(),
  jobs_in_progress: Int = 0,
  searched_early: Int = 0,
}

pub locked port Board = State {
  take_job,
  has_batches,
  hold,
  merge_canopy,
  take_portion,
  take_chains,
  start_smoothing,
  start_search,
  finish_binning,
  finish_gridding,
  finish_smoothing,
  finish_search,
  close,
}

pub fn State.new(
  take plan: Schedule,
  packing: Packing,
  take pool: SamplePool,
  take rasters: RasterStore,
  batches: Int,
  workers: Int,
) -> State {
  groups = packing.group_count(plan.stages.size)
  State {
    schedule: plan,
    packing,
    pool,
    rasters,
    groups: List.filled(groups, Gridding {}),
    chains: List.filled(workers, List.filled(groups, Chain())),
    spilled_bytes: List.filled(workers, 0),
    batches,
  }
}

// Later stages go first, since they lead to freeing memory, and more of the scan is only read when
// no tile is ready. Returns none if the worker has to wait for another's job to finish.
fn State.take_job(edit self) -> Job? {
  job: Job = if @to_search.pop_front() is some(tile) {
    :search(tile)
  } else if @to_smooth.pop_front() is some(tile) {
    :smooth(tile)
  } else if @to_grid.pop_front() is some(group) {
    @groups[group].is_busy = true
    :grid(group, @groups[group].sealed.take())
  } else if @has_batches() {
    :bin(replace(edit @next_batch, @next_batch + 1))
  } else {
    if @jobs_in_progress > 0 { return none }
    job_available.wake_all()
    return :stop
  }

  // A worker that releases jobs comes straight here to take one. Each taker then wakes the next,
  // which is cheaper than waking every idle worker for each job.
  if @to_search.size + @to_smooth.size + @to_grid.size > 0 { job_available.wake_one() }
  @jobs_in_progress += 1
  job
}

fn State.has_batches(self) -> Bool { @next_batch < @batches }

// Returns false if there's no room in memory for the samples.
fn State.hold(edit self, group: Group, packed: [u8]) -> Bool { @pool.add(group, packed) }

// Takes in a raster of some of a tile's points.
fn State.merge_canopy(edit self, tile: TileId, levels: [Level]) fails io.Error | Damage {
  if @schedule.stages[tile] is not :filling | :gridding { fail Damage { flaw: :changed } }
  @rasters.merge_canopy(tile, levels)
}

fn State.take_portion(edit self, group: Group, edit packed: List<u8>) -> Bool {
  @pool.take_portion(group, edit packed)
}

// Returns a chain for each worker's spill file.
fn State.take_chains(edit self, group: Group) -> List<Chain> {
  List.filled_by(@chains.size, worker => @chains[worker][group].cut())
}

fn State.start_smoothing(edit self, tile: TileId, edit canopy: Window) fails io.Error {
  @rasters.surround(@schedule.neighbors[tile], :canopy_rim, edit canopy)
  @rasters.remove_canopy(tile, edit canopy)
}

fn State.start_search(edit self, tile: TileId, edit around: Window) -> Shortlist fails io.Error {
  @rasters.surround(@schedule.neighbors[tile], :smoothed_rim, edit around)
  @rasters.remove(tile, :shortlist)
}

// By now each of the counted points is in a raster, in the pool or in the worker's spill file.
fn State.finish_binning(edit self, worker: Int, counts: [u32], spill: SampleSpill) fails Damage {
  for group, newest in spill.newest { @chains[worker][group].extend_to(newest) }
  @spilled_bytes[worker] = spill.written_bytes
  for tile, count in counts {
    if count == 0 { continue }
    if count > @schedule.missing[tile] { fail Damage { flaw: :changed } }
    if @schedule.receive(u32(tile), count) { @queue_for_gridding(u32(tile)) }
  }

  @jobs_in_progress -= 1
}

fn State.queue_for_gridding(edit self, tile: TileId) {
  group = @packing.group_of(tile)
  edit gridding = @groups[group]
  if gridding.sealed.is_empty() and not gridding.is_busy { @to_grid.push_back(group) }
  gridding.sealed.push(tile)
}

fn State.finish_gridding(edit self, group: Group, sealed: [TileId], margin: Margin) fails io.Error {
  for tile in sealed {
    @rasters.cut_rim(tile, margin)
    for ready in @schedule.finish_gridding(tile) { @to_smooth.push_back(ready) }
  }

  @groups[group].is_busy = false
  if not @groups[group].sealed.is_empty() { @to_grid.push_back(group) }
  @jobs_in_progress -= 1
}

fn State.finish_smoothing(edit self, tile: TileId, listed: Shortlist, rim: [Level]) fails io.Error {
  @rasters.put(tile, :shortlist, listed)
  @rasters.put(tile, :smoothed_rim, rim)
  for ready in @schedule.finish_smoothing(tile) { @to_search.push_back(ready) }
  @jobs_in_progress -= 1
}

fn State.finish_search(edit self, tile: TileId) {
  for unused in @schedule.finish_search(tile) { @rasters.release(unused) }
  if @has_batches() { @searched_early += 1 }
  @jobs_in_progress -= 1
}

pub data Statistics {
  // How many tiles were searched while there was still more of the scan to read.
  searched_early: Int,
  most_rasters: Int,
  spilled_sample_bytes: Int,
  spilled_raster_bytes: Int,
}

// Call this once the workers have stopped. It fails if some of the counted points never came.
fn State.close(self) -> Statistics fails Damage {
  if @schedule.missing.any(count => count > 0) { fail Damage { flaw: :changed } }
  if not (@schedule.stages.all(stage => stage == :searched) and @rasters.is_empty()) {
    panic("once all the points have arrived, every tile is searched and freed")
  }

  Statistics {
    searched_early: @searched_early,
    most_rasters: @rasters.most_canopies,
    spilled_sample_bytes: @spilled_bytes.sum(),
    spilled_raster_bytes: @rasters.spilled_bytes,
  }
}
