// The last pass, which follows the census. Every worker takes whichever job is ready: binning a
// batch of the scan, or gridding, smoothing or searching a tile.
import cores
import file_changes
import io
import ./area { Area, Bounds }
import ./binning { Batch, Directory }
import ./board { Board, Statistics }
import ./budget { Shares }
import ./census { Census }
import ./coverage { Counted, Coverage }
import ./damage { Damage }
import ./grid { Grid, Height, Sample }
import ./locator { Frame }
import ./packing { Group, sample_bytes }
import ./peaks
import ./raster { Level, Margin, Window }
import ./raster_store { RasterStore }
import ./sample_pool { SamplePool }
import ./sample_spill { SampleSpill }
import ./scan { Reader, Scan }
import ./schedule { TileId }
import ./smoothing
import ./summary { Summary }
import ./tree_list { TreeList }

const max_batch_bytes = Int(u32.max_value())

// The two radii count cells.
pub data Method { layout: Grid, smoothing_radius: Margin, peak_radius: Margin, min_height: Height }

// Returns the part of the map that decides which trees are in the area. A top is compared with the
// cells in its circle, and each of those is smoothed from its own square. Trees that are found
// outside the area may be false ones.
pub fn Method.bounds_for(self, area: Area) -> Bounds {
  claim result.covers(area, @layout, @peak_radius + @smoothing_radius)

  area.surroundings(@layout, @peak_radius + @smoothing_radius)
}

// The trees have a lock of their own, so that spilling them doesn't hold up the board.
port Trees {
  add(tile: TileId, tops: [Sample]) fails io.Error
}

locked type Collector { list: TreeList }

Collector is Trees {
  fn add(edit self, tile: TileId, tops: [Sample]) fails io.Error { @list.add(tile, tops) }
}

// Each worker sums up its own batches and tiles, and adds that to the total as it stops.
type Sums { summary: Summary = Summary {}, coverage: Coverage = Coverage {} }

locked port Totals = Sums { add, total }

fn Sums.add(edit self, part: Sums) {
  @summary.add(part.summary)
  @coverage.add(part.coverage)
}

fn Sums.total(self) -> Sums { self }

// What every worker reads, and none of them changes.
type Context {
  scan: Scan,
  tiles: read Census,
  directory: read Directory,
  method: Method,
  area: Area?,
  shares: Shares,
  groups: Size,
  batch_bytes: Int,

  // One for each worker.
  spill_files: [io.File],
}

// The buffers that a worker reuses from one batch to the next. They hold no points in between.
type Binner { reader: Reader, batch: Batch }

// Where a worker's bins are unloaded.
type Outlet { worker: Int, spill: SampleSpill, skips_memory: Bool = false }

// The coverage is that of the area, if there is one.
pub data Outcome { trees: TreeList, statistics: Statistics, coverage: Coverage }

// The spill files have no names, so they vanish however the program ends.
pub fn find_trees(
  scan: Scan,
  frame: Frame,
  tiles: Census,
  method: Method,
  area: Area?,
  shares: Shares,
  spill_folder: Path,
) -> Outcome {
  spill_files = List.filled_by(shares.workers, _ => file_changes.create_unnamed(spill_folder))
  raster_spill = file_changes.create_unnamed(spill_folder)
  tree_spill = file_changes.create_unnamed(spill_folder)
  directory = Directory(tiles, frame, shares.packing)
  groups = shares.packing.group_count(tiles.tile_count())

  // Going by a small area's own points would leave the whole scan for one worker to read.
  batch_bytes =
    size_of_batches(scan.end - scan.start, tiles.whole_point_count(), shares.batch_points)
  context = Context {
    scan,
    tiles,
    directory,
    method,
    area,
    shares,
    groups,
    batch_bytes,
    spill_files,
  }

  state = board.State(
    tiles.schedule(),
    shares.packing,
    SamplePool(groups, shares.blocks, shares.block_samples),
    RasterStore(tiles.tile_count(), method.layout.tile_side, shares.raster_bytes, raster_spill),
    batches: (scan.end - scan.start).ceil_div(batch_bytes),
    workers: shares.workers,
  )

  var collector = Collector { list: TreeList(tiles.tile_count(), shares.trees, tree_spill) }
  (statistics, coverage) = with Board = take state, Trees = edit collector, Totals = Sums {} {
    cores.each(shares.workers, worker => context.work(worker))
    sums = Totals.total()
    if sums.summary.checksum != tiles.summary.checksum { fail Damage { flaw: :changed } }
    (Board.close(), sums.coverage)
  }

  Outcome { trees: take collector.list, statistics, coverage }
}

// They're all about the same size. A short last batch would miss some tiles of a shuffled scan, and
// those would be sealed early and wait in memory for the rest.
fn size_of_batches(scan_bytes: Size, points: Size, batch_points: Size) -> Int {
  // A batch counts in 32 bits. Even a blank line is counted, and that's one byte.
  claim result <= u32.max_value()

  if scan_bytes == 0 { return 1 }
  most = Int(min(i128(batch_points) * scan_bytes / max(points, 1), max_batch_bytes))
  scan_bytes.ceil_div(scan_bytes.ceil_div(most))
}

// If another worker fails, the wait is canceled, which also ends the loop.
fn Context.work(self, worker: Int) {
  // A second SampleSpill would start again at the beginning of the worker's file.
  claim SampleSpill.new.calls.size == 1

  var outlet = Outlet { worker, spill: SampleSpill(@groups, @shares.buffer_bytes) }
  var binner: Binner? = none, sums = Sums {}
  while board.job_available.wait_for_item(() => Board.take_job()) is :ok(job) {
    match job {
      :bin(number) => {
        var kept = binner.take() else @new_binner()
        sums.summary.add(@bin(number, edit kept, edit outlet))
        binner = kept
      }
      :grid(group) => {
        // A shuffled scan's rasters are all made after its last batch, and can have the bins'
        // memory.
        if not Board.has_batches() { binner = none }
        @grid(group)
      }
      :smooth(tile) => @smooth(tile, edit sums.coverage)
      :search(tile) => @search(tile, edit sums.coverage)
      :stop => {
        Totals.add(sums)

        // Freeing a large file takes a while, so the workers do it side by side.
        return @spill_files[worker].resize(0)
      }
    }
  }
}

fn Context.new_binner(self) -> Binner {
  Binner {
    reader: Reader(@directory.frame.center, @shares.buffer_bytes),
    batch: Batch(@directory, @shares.bin_samples, @shares.batch_canopies),
  }
}

fn Context.bin(self, number: Int, edit binner: Binner, edit outlet: Outlet) -> Summary {
  // Points are only reported, and so can only seal a tile, once they've all been handed over.
  claim before Board.finish_binning(_, _, _, spill) {
    spill.is_flushed()
      and Batch.unload_bins returned _
      and any Batch.take_canopies(_) returned taken {
        every (tile, canopy) in taken { Board.merge_canopy(tile, canopy) returned _ }
      }
  }

  from = @scan.start + number * @batch_bytes
  edit batch = binner.batch
  to = min(from + @batch_bytes, @scan.end)
  found = @scan.each_block(from, to, edit binner.reader, points => {
    batch.add(points, @directory, (group, packed) => @unload(group, packed, edit outlet))
  })

  // In a shuffled scan, every sample waits until the end. If they can't all be held, then holding
  // some would fill the memory and save almost no time.
  outlet.skips_memory = batch.is_widespread() and not @shares.holds_every_sample
  batch.unload_bins((group, packed) => @unload(group, packed, edit outlet))
  outlet.spill.flush(@spill_files[outlet.worker])
  canopies = batch.take_canopies()
  for done, (tile, canopy) in canopies {
    invariant every (merged, levels) in canopies[..done] {
      Board.merge_canopy(merged, levels) returned _
    }

    Board.merge_canopy(tile, canopy)
  }

  Board.count_gridded(batch.take_canopy_points())
  batch.report_counts(
    @directory,
    counts => Board.finish_binning(number, outlet.worker, counts, outlet.spill),
  )

  found
}

fn Context.unload(self, group: Group, packed: [u8], edit outlet: Outlet) {
  claim if succeeds {
    Board.hold(group, packed) returned true
      or SampleSpill.add(group: group, packed: packed) returned _
  }

  if outlet.skips_memory or not Board.hold(group, packed) {
    outlet.spill.add(group, packed, @spill_files[outlet.worker])
  }
}

fn Context.grid(self, group: Group) {
  claim before Board.finish_gridding(finished, _) {
    finished == group
      and Board.take_portion(group: group) returned false
      and Board.take_chains(group) returned _
  }

  var levels = List<Level>(), packed = List<u8>(), points = 0
  while Board.take_portion(group, edit packed) {
    points += @keep_highest(edit levels, packed)
    packed.clear()
  }

  for worker, chain in Board.take_chains(group) {
    chain.each_portion(@spill_files[worker], edit packed, portion => {
      points += @keep_highest(edit levels, portion)
    })
  }

  var tile = @shares.packing.tile_at(group, 0)
  for canopy in levels.chunks(@method.layout.cells_per_tile()) {
    if not raster.is_empty(canopy) { Board.merge_canopy(tile, canopy) }
    tile += 1
  }

  Board.count_gridded(points)
  Board.finish_gridding(group, @method.smoothing_radius)
}

// Returns how many samples there were. A group whose points all came in long runs has none, and
// then needs no `levels`.
fn Context.keep_highest(self, edit levels: List<Level>, packed: [u8]) -> Int {
  levels.grow_to(1 << @shares.packing.place_bits, raster.empty)
  @shares.packing.keep_highest_stored(edit levels, packed)
  packed.size / sample_bytes
}

fn Context.smooth(self, tile: TileId, edit covered: Coverage) {
  side = @method.layout.tile_side
  var canopy = Window(side, @method.smoothing_radius)
  Board.start_smoothing(tile, edit canopy)

  var smoothed = Window(side, @method.peak_radius)
  smoothing.smooth(canopy, edit smoothed)
  covered.add_tile(smoothed, @counted_in(tile))
  Board.finish_smoothing(
    tile,
    peaks.shortlist(canopy, smoothed, @method.min_height),
    smoothed.rim(),
  )
}

fn Context.search(self, tile: TileId, edit covered: Coverage) {
  var around = Window(@method.layout.tile_side, @method.peak_radius)
  (listed, rim) = Board.start_search(tile, edit around)
  covered.add_border(rim, around, @counted_in(tile))
  Trees.add(tile, peaks.treetops(listed, around))
  Board.finish_search(tile)
}

fn Context.counted_in(self, tile: TileId) -> Counted {
  Counted(@method.layout, @tiles.tile(tile), @area)
}
