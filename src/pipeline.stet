// The second pass. Every worker takes whichever job is ready: binning a batch of the scan, or
// gridding, smoothing or searching a tile.
import cores
import file_changes
import io
import ./binning { Batch }
import ./board { Board, Statistics }
import ./budget { Shares }
import ./census { Census }
import ./grid { Grid, Height, Sample }
import ./locator { Frame }
import ./peaks
import ./raster { Level, Margin, Window }
import ./raster_store { RasterStore }
import ./sample_pool { SamplePool }
import ./scan { Scan }
import ./schedule { TileId }
import ./smoothing
import ./tree_list { TreeList }

// The two radii count cells.
pub data Method { layout: Grid, smoothing_radius: Margin, peak_radius: Margin, min_height: Height }

// The trees have a lock of their own, so that spilling them doesn't hold up the board.
port Trees {
  add(tile: TileId, tops: [Sample]) fails io.Error
}

locked type Collector { list: TreeList }

Collector is Trees {
  fn add(edit self, tile: TileId, tops: [Sample]) fails io.Error { @list.add(tile, tops) }
}

// What every worker reads, and none of them changes.
type Context {
  scan: Scan,
  frame: Frame,
  tiles: read Census,
  method: Method,
  batch_points: Int,
  sample_spill: read io.File,
}

// The spill files have no names, so they vanish however the program ends.
pub fn find_trees(
  scan: Scan,
  frame: Frame,
  tiles: Census,
  method: Method,
  shares: Shares,
  spill_folder: Path,
) -> (TreeList, Statistics) {
  sample_spill = file_changes.create_unnamed(spill_folder)
  raster_spill = file_changes.create_unnamed(spill_folder)
  tree_spill = file_changes.create_unnamed(spill_folder)
  context = Context { scan, frame, tiles, method, batch_points: shares.batch_points, sample_spill }
  state = board.State(
    tiles.schedule(),
    SamplePool(tiles.tile_count(), shares.blocks, shares.block_samples),
    RasterStore(tiles.tile_count(), method.layout.tile_side, shares.raster_bytes, raster_spill),
    batches: (scan.end - scan.start).ceil_div(context.batch_bytes()),
  )

  var collector = Collector { list: TreeList(tiles.tile_count(), shares.trees, tree_spill) }
  statistics = with Board = take state, Trees = edit collector {
    cores.each(shares.workers, _ => context.work())
    Board.close()
  }

  (take collector.list, statistics)
}

fn Context.batch_bytes(self) -> Int { @batch_points * @scan.min_point_bytes() }

// If another worker fails, the wait is canceled, which also ends the loop.
fn Context.work(self) {
  var batch = Batch(@tiles.tile_count(), @batch_points)
  while board.job_available.wait_for_item(() => Board.take_job()) is :ok(job) {
    match job {
      :bin(number) => @bin(number, edit batch)
      :grid(tile) => @grid(tile)
      :smooth(tile) => @smooth(tile)
      :search(tile) => @search(tile)
      :stop => return
    }
  }
}

fn Context.bin(self, number: Int, edit batch: Batch) {
  from = @scan.start + number * @batch_bytes()
  batch.load(@scan, from, min(from + @batch_bytes(), @scan.end), @frame, @tiles)
  Board.finish_binning(batch, @sample_spill)
}

fn Context.grid(self, tile: TileId) {
  var canopy = List.filled(@method.layout.cells_per_tile(), raster.empty), packed = List<u8>()
  while Board.take_portion(tile, edit packed) {
    keep_highest(edit canopy, packed)
    packed.clear()
  }

  Board.spilled(tile).each_portion(@sample_spill, portion => keep_highest(edit canopy, portion))
  Board.finish_gridding(tile, canopy, @method.smoothing_radius)
}

fn keep_highest(edit canopy: [Level], packed: [u8]) {
  sample_pool.each_sample(packed, sample => {
    canopy[sample.cell] = max(canopy[sample.cell], raster.level_of(sample.height))
  })
}

fn Context.smooth(self, tile: TileId) {
  side = @method.layout.tile_side
  var canopy = Window(side, @method.smoothing_radius)
  canopy.paste_middle(Board.take_layer(tile, :canopy))
  Board.surround(tile, :canopy_rim, edit canopy)

  var smoothed = Window(side, @method.peak_radius)
  smoothing.smooth(canopy, edit smoothed)
  Board.finish_smoothing(
    tile,
    peaks.shortlist(canopy, smoothed, @method.min_height),
    smoothed.rim(),
  )
}

fn Context.search(self, tile: TileId) {
  var around = Window(@method.layout.tile_side, @method.peak_radius)
  Board.surround(tile, :smoothed_rim, edit around)
  Trees.add(tile, peaks.treetops(Board.take_layer(tile, :shortlist), around))
  Board.finish_search(tile)
}
