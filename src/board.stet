// All that the workers share about tiles. It hands out jobs as the schedule releases them, and
// keeps what the jobs produce. Each method runs under one lock, so it does little more than
// copy data.
part proofs/board

import io
import tasks
import ./damage { Damage }
import ./packing { Group, Packing }
import ./peaks { Shortlist }
import ./raster { Level, Margin, Window }
import ./raster_store { Layer, RasterStore }
import ./sample_pool { SamplePool }
import ./sample_spill { Chain, SampleSpill }
import ./schedule { Schedule, Stage, TileId, have_reached }

// Batches are numbered from the start of the scan. Gridding a group's sealed tiles uses up all of
// the group's samples, so its other tiles get the beginnings of their rasters too.
pub type Job = bin(batch: Int) | grid(Group) | smooth(TileId) | search(TileId) | stop

// Idle workers wait on this.
pub const job_available = tasks.Notify.new()

// A group has one job at a time, for the tiles that were sealed when it was `taken`. Those that are
// sealed meanwhile are `waiting` for its next.
type Gridding {
  waiting: List<TileId> = [],
  taken: List<TileId> = [],

  // How far the job has got.
  has_emptied_pool: Bool = false,
  has_taken_chains: Bool = false,
}

pub type State {
  schedule: Schedule,
  packing: Packing,
  pool: SamplePool,
  rasters: RasterStore,
  groups: List<Gridding>,

  // What each worker has spilled, for each group and in all.
  chains: List<List<Chain>>,
  spilled_bytes: List<Int>,
  batches: Int,
  next_batch: Int = 0,
  to_grid: Deque<Group> = Deque(),
  to_smooth: Deque<TileId> = Deque(),
  to_search: Deque<TileId> = Deque(),
  in_progress: List<Job> = [],
  searched_early: Int = 0,

  // How many of the scan's points haven't been put in a raster yet.
  ungridded: Int,

  // The tiles that may have counted points in the pool, and in the spill files.
  in_pool: ProofOnly<List<TileId>> = proof_only([]),
  in_chains: ProofOnly<List<TileId>> = proof_only([]),
}
  claim @schedule.stages.size <= u32.max_value()
  claim @groups.size == @packing.group_count(@schedule.stages.size)

  // Each job that the schedule has released is either queued or with one worker, and no other is.
  claim every tile: TileId {
    @to_smooth.items().count_of(tile) + @in_progress.count_of(:smooth(tile))
      == Int(is_at(@schedule, tile, :smoothing))
  }
  claim every tile: TileId {
    @to_search.items().count_of(tile) + @in_progress.count_of(:search(tile))
      == Int(is_at(@schedule, tile, :searching))
  }
  claim lists_sealed_tiles(@groups, @schedule, @packing)
  claim queues_groups(@groups, @to_grid.items(), @in_progress)

  // No point of a tile is still in the pool or in a spill file once the tile has been gridded, even
  // if it was sealed during its group's job.
  claim every tile in @in_pool { will_be_collected(@groups, @schedule, @packing, tile, :pool) }
  claim every tile in @in_chains {
    will_be_collected(@groups, @schedule, @packing, tile, :chains)
  }

  // A tile's rims are kept until all of its neighbors have been searched, and no longer.
  claim every tile: TileId { keeps_rims(@rasters, @schedule, tile) }

// allow(slow-guard): `in_progress` has at most one job for each worker.
pub locked port Board = State {
  take_job,
  has_batches,
  hold,
  merge_canopy,
  count_gridded,
  take_portion,
  take_chains,
  start_smoothing,
  start_search,
  finish_binning,
  finish_gridding,
  finish_smoothing,
  finish_search,
  close,
}

pub fn State.new(
  take plan: Schedule,
  packing: Packing,
  take pool: SamplePool,
  take rasters: RasterStore,
  batches: Int,
  workers: Int,
) -> State {
  require plan.stages.size <= u32.max_value(), plan.stages.all(stage => stage == :filling)
  require rasters.is_empty()

  groups = packing.group_count(plan.stages.size)
  State {
    ungridded: plan.missing.sum(),
    schedule: plan,
    packing,
    pool,
    rasters,
    groups: List.filled(groups, Gridding {}),
    chains: List.filled(workers, List.filled(groups, Chain())),
    spilled_bytes: List.filled(workers, 0),
    batches,
  }
}

// Later stages go first, since they lead to freeing memory, and more of the scan is only read when
// no tile is ready. Returns none if the worker has to wait for another's job to finish.
fn State.take_job(edit self) -> Job? {
  spec plan = old @schedule

  // No tile is processed before its neighbors are ready.
  claim if result is some(:smooth(tile)) { are_neighbors_at(plan, tile, :gridded) }
  claim if result is some(:search(tile)) { are_neighbors_at(plan, tile, :smoothed) }

  // No two workers have the same tile's or group's job.
  claim if result is some(job) and job is not :bin(_) | :stop { not (old @in_progress).has(job) }

  // A worker only reads on, waits or stops if no tile is ready for it.
  claim if result is none | some(:bin(_) | :stop) {
    every tile, stage in plan.stages { @is_in_hand(u32.wrap(tile), stage) }
  }

  // It only waits for a job that's out, and if all the points came, only stops when all are done.
  claim if result is none { not @in_progress.is_empty() }
  claim if result == :stop {
    @next_batch >= @batches
      and @in_progress.is_empty()
      and if every count in plan.missing { count == 0 } {
        every stage in plan.stages { stage == :searched }
      }
  }

  // Each batch is handed out once.
  claim if result is some(:bin(batch)) {
    batch == old @next_batch and @next_batch == batch + 1 <= @batches
  } else {
    @next_batch == old @next_batch
  }

  proof queued_jobs_are_not_out(self)
  proof empty_queues_hide_nothing(self)
  job: Job = if @to_search.pop_front() is some(tile) {
    :search(tile)
  } else if @to_smooth.pop_front() is some(tile) {
    :smooth(tile)
  } else if @to_grid.pop_front() is some(group) {
    @groups[group] = Gridding { taken: @groups[group].waiting.take() }
    :grid(group)
  } else if @next_batch < @batches {
    :bin(replace(edit @next_batch, @next_batch + 1))
  } else {
    if not @in_progress.is_empty() { return none }
    job_available.wake_all()
    return :stop
  }

  // A worker that releases jobs comes straight here to take one. Each taker then wakes the next,
  // which is cheaper than waking every idle worker for each job.
  if @to_search.size + @to_smooth.size + @to_grid.size > 0 { job_available.wake_one() }
  @in_progress.push(job)
  job
}

fn State.has_batches(self) -> Bool { @next_batch < @batches }

// Returns false if there's no room in memory for the samples.
fn State.hold(edit self, group: Group, packed: [u8]) -> Bool { @pool.add(group, packed) }

// Takes in a raster of some of a tile's points.
fn State.merge_canopy(edit self, tile: TileId, levels: [Level]) fails io.Error | Damage {
  // Nothing is added to a raster after its rim has been cut.
  claim before RasterStore.merge_canopy(_, merged, _) {
    merged == tile
      and (is_at(old @schedule, tile, :filling) or is_at(old @schedule, tile, :gridding))
  }

  if @schedule.stages[tile] is not :filling | :gridding { fail Damage { flaw: :changed } }
  @rasters.merge_canopy(tile, levels)
}

fn State.count_gridded(edit self, points: Int) { @ungridded -= points }

fn State.take_portion(edit self, group: Group, edit packed: List<u8>) -> Bool {
  require @in_progress.has(:grid(group))

  claim result or @pool.count(group) == 0

  if @pool.take_portion(group, edit packed) { return true }
  @groups[group].has_emptied_pool = true
  @in_pool = proof_only(@in_pool.filter(tile => @packing.group_of(tile) != group))
  false
}

// Returns a chain for each worker's spill file.
fn State.take_chains(edit self, group: Group) -> List<Chain> {
  require @in_progress.has(:grid(group))

  claim result.size == @chains.size and every worker, chain in result {
    (old @chains)[worker].get(group) == chain
      and @chains[worker].get(group) is some(left)
      and left.is_empty()
  }

  var taken = List<Chain>()
  for worker in 0..@chains.size { taken.push(@chains[worker][group].cut()) }
  @groups[group].has_taken_chains = true
  @in_chains = proof_only(@in_chains.filter(tile => @packing.group_of(tile) != group))
  taken
}

fn State.start_smoothing(edit self, tile: TileId, edit canopy: Window) fails io.Error {
  require @in_progress.has(:smooth(tile))

  proof neighbors_have_rims(self, tile)
  @rasters.surround(@schedule.neighbors[tile], :canopy_rim, edit canopy)
  @rasters.remove_canopy(tile, edit canopy)
}

// It also returns the tile's own smoothed rim.
fn State.start_search(edit self, tile: TileId, edit around: Window) -> (Shortlist, List<Level>)
    fails io.Error {
  require @in_progress.has(:search(tile))

  proof neighbors_have_rims(self, tile)
  @rasters.surround(@schedule.neighbors[tile], :smoothed_rim, edit around)
  (@rasters.remove(tile, :shortlist), @rasters.get(tile, :smoothed_rim))
}

// By now each of the counted points is in a raster, in the pool or in the worker's spill file.
fn State.finish_binning(edit self, batch: Int, worker: Int, counts: [u32], spill: SampleSpill)
    fails Damage {
  require counts.size == @schedule.missing.size, spill.is_flushed()

  claim if succeeds {
    every tile, count in counts {
      @schedule.missing[tile] == old @schedule.missing[tile] - count
    }
  }

  end_job(edit @in_progress, :bin(batch))
  for group, newest in spill.newest { @chains[worker][group].extend_to(newest) }
  @spilled_bytes[worker] = spill.written_bytes
  for tile, count in counts {
    invariant every other, left in @schedule.missing {
      left == old @schedule.missing[other] - if other < tile { Int(counts[other]) } else { 0 }
    }

    if count == 0 { continue }
    if count > @schedule.missing[tile] { fail Damage { flaw: :changed } }
    @receive(u32(tile), count)
  }
}

fn State.receive(edit self, tile: TileId, count: Int) {
  claim @schedule.missing
    == (old @schedule.missing).with_item_at(tile, old @schedule.missing[tile] - count)

  @in_pool = proof_only(@in_pool + [tile])
  @in_chains = proof_only(@in_chains + [tile])
  if not @schedule.receive(tile, count) { return }
  group = @packing.group_of(tile)
  edit gridding = @groups[group]
  if gridding.waiting.is_empty() and gridding.taken.is_empty() { @to_grid.push_back(group) }
  gridding.waiting.push(tile)
}

fn State.finish_gridding(edit self, group: Group, margin: Margin) fails io.Error {
  require @in_progress.has(:grid(group))
  require @groups[group].has_emptied_pool, @groups[group].has_taken_chains

  // They're finished from the end of the list, and so in the order in which they were sealed.
  @groups[group].taken.reverse()
  while not @groups[group].taken.is_empty() { @finish_last_taken(group, margin) }
}

// The group's job ends with its last tile.
fn State.finish_last_taken(edit self, group: Group, margin: Margin) fails io.Error {
  proved require group < @groups.size
    and @groups[group].has_emptied_pool
    and @groups[group].has_taken_chains

  // All of a tile's points have arrived and been collected before its rim is cut.
  claim before RasterStore.cut_rim(_, cut, _) {
    (old @schedule.missing).get(cut) is some(left)
      and left <= 0
      and not (old @in_pool).has(cut)
      and not (old @in_chains).has(cut)
  }

  tile = @groups[group].taken[@groups[group].taken.size - 1]
  @rasters.cut_rim(tile, margin)
  @groups[group].taken.pop()
  enqueue(edit @to_smooth, @schedule.finish_gridding(tile))
  if not @groups[group].taken.is_empty() { return }

  end_job(edit @in_progress, :grid(group))
  if not @groups[group].waiting.is_empty() { @to_grid.push_back(group) }
}

fn State.finish_smoothing(edit self, tile: TileId, listed: Shortlist, rim: [Level]) fails io.Error {
  require @in_progress.has(:smooth(tile))

  @rasters.put(tile, :shortlist, listed)
  @rasters.put(tile, :smoothed_rim, rim)
  end_job(edit @in_progress, :smooth(tile))
  enqueue(edit @to_search, @schedule.finish_smoothing(tile))
}

fn State.finish_search(edit self, tile: TileId) {
  end_job(edit @in_progress, :search(tile))
  unused = @schedule.finish_search(tile)
  for done, freed in unused {
    invariant every other: TileId {
      every layer: Layer {
        is_freed = unused[..done].has(other) and layer is :canopy_rim | :smoothed_rim
        @rasters.has(other, layer) == ((old @rasters).has(other, layer) and not is_freed)
      }
    }

    @rasters.release(freed)
  }

  if @has_batches() { @searched_early += 1 }
}

fn enqueue(edit queue: Deque<TileId>, released: [TileId]) {
  proved require schedule.has_no_repeats(released)

  claim every tile: TileId {
    queue.items().count_of(tile) == (old queue).items().count_of(tile) + Int(released.has(tile))
  }

  for done, ready in released {
    invariant every tile: TileId {
      queue.items().count_of(tile)
        == (old queue).items().count_of(tile) + Int(released[..done].has(tile))
    }

    queue.push_back(ready)
  }
}

fn end_job(edit in_progress: List<Job>, job: Job) {
  claim every other: Job {
    in_progress.count_of(other) == (old in_progress).count_of(other) - Int(other == job)
  }

  in_progress.swap_remove(in_progress.find(job) else panic("a job ends once, after it's taken"))
}

pub data Statistics {
  // How many tiles were searched while there was still more of the scan to read.
  searched_early: Int,
  most_rasters: Int,
  spilled_sample_bytes: Int,
  spilled_raster_bytes: Int,
}

// Call this once the workers have stopped. It fails if some of the counted points never came.
fn State.close(self) -> Statistics fails Damage {
  claim succeeds == every count in @schedule.missing { count <= 0 }

  if @schedule.missing.any(count => count > 0) { fail Damage { flaw: :changed } }
  if not (@schedule.stages.all(stage => stage == :searched) and @rasters.is_empty()) {
    panic("once all the points have arrived, every tile is searched and freed")
  }

  // The bins, the pool and the spill files are only tested, so this checks that they lost nothing.
  if @ungridded != 0 { panic("each point is put in a raster once") }

  Statistics {
    searched_early: @searched_early,
    most_rasters: @rasters.most_canopies,
    spilled_sample_bytes: @spilled_bytes.sum(),
    spilled_raster_bytes: @rasters.spilled_bytes,
  }
}

// The rest of this file is only used by claims.

spec fn is_at(plan: Schedule, tile: TileId, stage: Stage) -> Bool { plan.stages.get(tile) == stage }

spec fn are_neighbors_at(plan: Schedule, tile: TileId, stage: Stage) -> Bool {
  tile < plan.neighbors.size and have_reached(plan.stages, plan.neighbors[tile], stage)
}

// If the tile is due for a job, a worker has it, or has the one before it for the tile's group.
spec fn State.is_in_hand(self, tile: TileId, stage: Stage) -> Bool {
  match stage {
    :gridding => @in_progress.has(:grid(@packing.group_of(tile)))
    :smoothing => @in_progress.has(:smooth(tile))
    :searching => @in_progress.has(:search(tile))
    else => true
  }
}

// Each tile that's sealed but not gridded is in one of its own group's lists, once.
spec fn lists_sealed_tiles(groups: [Gridding], plan: Schedule, packing: Packing) -> Bool {
  every group, gridding in groups {
    every tile: TileId {
      gridding.waiting.count_of(tile) + gridding.taken.count_of(tile)
        == Int(packing.group_of(tile) == group and is_at(plan, tile, :gridding))
    }
  }
}

// A group is with one worker if it has taken tiles, or else is queued once if it has waiting ones.
spec fn queues_groups(groups: [Gridding], to_grid: [Group], in_progress: [Job]) -> Bool {
  every group: Group {
    is_busy = group < groups.size and not groups[group].taken.is_empty()
    is_due = group < groups.size and not groups[group].waiting.is_empty()
    in_progress.count_of(:grid(group)) == Int(is_busy)
      and to_grid.count_of(group) == Int(is_due and not is_busy)
  }
}

spec type Holder = pool | chains

// The tile isn't gridded yet, and if a job has taken it, that job has still to empty the holder.
spec fn will_be_collected(
  groups: [Gridding],
  plan: Schedule,
  packing: Packing,
  tile: TileId,
  holder: Holder,
) -> Bool {
  gridding = groups.get(packing.group_of(tile)) else return false
  is_emptied = if holder == :pool { gridding.has_emptied_pool } else { gridding.has_taken_chains }
  (is_at(plan, tile, :filling) or is_at(plan, tile, :gridding))
    and not (is_emptied and gridding.taken.count_of(tile) > 0)
}

spec fn keeps_rims(rasters: RasterStore, plan: Schedule, tile: TileId) -> Bool {
  stage = plan.stages.get(tile) else return true
  if are_neighbors_at(plan, tile, :searched) {
    not rasters.has(tile, :canopy_rim) and not rasters.has(tile, :smoothed_rim)
  } else {
    (rasters.has(tile, :canopy_rim) or not stage.has_reached(:gridded))
      and (rasters.has(tile, :smoothed_rim) or not stage.has_reached(:smoothed))
  }
}
