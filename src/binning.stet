// Divides a batch of the scan's points among their tiles. Each worker does this on its own, and
// hands over what it has at the end of the batch.
//
// Points in the order of a flight come in long runs, and go straight into rasters of the few tiles
// that the batch covers. Scattered points go into a bin for each group of tiles.
import masks
import ./block { Block }
import ./census { Census }
import ./damage { Damage }
import ./locator { Frame, Key, Locator }
import ./packing { Group, Packing, sample_bytes }
import ./places { BlockSize, block_points }
import ./raster { Level }
import ./schedule { TileId }

// A block's points count as scattered if its runs are shorter than this, on average.
const min_run = 16

const first_bin_at = 64

// All of a worker's bins together. Their bounds are stored in 32 bits.
pub const max_bin_bytes = Int(u32.max_value()) - first_bin_at

// What every worker needs in order to bin a point.
pub type Directory {
  tiles: read Census,
  pub readonly frame: Frame,
  pub readonly packing: Packing,

  // The tiles that are in the frame.
  keyed: List<(Key, TileId)>,
}

pub fn Directory.new(tiles: read Census, frame: Frame, packing: Packing) -> Directory {
  var keyed = List<(Key, TileId)>()
  for tile in 0..tiles.tile_count() {
    if frame.key(tiles.tile(u32(tile))) is some(key) { keyed.push((key, u32(tile))) }
  }

  Directory { tiles, frame, packing, keyed }
}

// Where a key's points go, and how many have gone there. It's all in one place for the hot loop.
// Bins are numbered from 1. Bin 0 is for keys that have no tile, and one sample fills it.
data Route { count: u32 = 0, bin: u32 = 0, first_cell: u32 = 0 }

fn Route.new(tile: TileId, packing: Packing) -> Route {
  Route { bin: packing.group_of(tile) + 1, first_cell: packing.first_cell(tile) }
}

// A bin's room ends at `end` among the packed samples, and the next one goes at `next`.
data Bin { next: u32, end: u32 }

// A worker reuses this from one batch to the next.
pub type Batch {
  places: Locator,
  routes: List<Route>,

  // How many points each tile has been given, once the routes' counts have been added in.
  counts: List<u32>,
  canopies: Map<TileId, List<Level>> = Map(),
  canopy_points: Int = 0,
  max_canopies: Int,
  bins: List<Bin>,
  bin_bytes: u32,
  packed: List<u8>,
}

pub fn Batch.new(directory: Directory, bin_samples: Int, max_canopies: Int) -> Batch {
  require bin_samples > 0

  tiles = directory.tiles.tile_count()
  groups = directory.packing.group_count(tiles)
  size = bin_samples * sample_bytes
  var routes = List.filled(directory.frame.no_tile() + 1, Route {})
  for (key, tile) in directory.keyed { routes[key] = Route(tile, directory.packing) }
  var bins: List<Bin> = [Bin { next: 0, end: sample_bytes }]
  for group in 0..groups {
    bins.push(Bin {
      next: u32(first_bin_at + group * size),
      end: u32(first_bin_at + (group + 1) * size),
    })
  }

  Batch {
    places: Locator(directory.frame),
    routes,
    counts: List.filled(tiles, 0),
    max_canopies,
    bins,
    bin_bytes: u32(size),
    packed: List.filled(first_bin_at + groups * size, 0),
  }
}

// Passes the samples of any bin that fills up to `unload`.
pub fn Batch.add<E>(
  edit self,
  points: Block,
  directory: Directory,
  unload: fn(Group, [u8]) fails E | Damage,
) fails E | Damage {
  @places.find_cells(points, directory.packing)
  if @places.tallest > directory.tiles.tallest { fail Damage { flaw: :changed } }

  runs = find_runs(@places.keys, @places.size)
  if runs.count * min_run > @places.size {
    @bin(0, @places.size, directory, unload)
  } else {
    runs.each((start, end) => {
      if not @add_to_canopy(start, end, directory) { @bin(start, end, directory, unload) }
    })
  }

  for index in 0..@places.strays.size {
    (place, sample) = @places.strays[index]
    tile = directory.tiles.id_of(place) else fail Damage { flaw: :changed }
    @counts[tile] += 1
    route = Route(tile, directory.packing)
    if store(edit @bins, edit @packed, route, directory.packing.pack(sample)) {
      @unload_bin(route.bin, unload)
    }
  }
}

// Whether the batch has samples for most of the estate.
pub fn Batch.is_widespread(self) -> Bool {
  2 * @bins[1..].count(bin => bin.end - bin.next < @bin_bytes) > @bins.size
}

pub fn Batch.unload_bins<E>(edit self, unload: fn(Group, [u8]) fails E) fails E {
  for bin in 1..@bins.size { @unload_bin(u32(bin), unload) }
}

pub fn Batch.take_canopies(edit self) -> List<(TileId, List<Level>)> {
  replace(edit @canopies, Map()).into_list()
}

// Returns how many points have gone straight into rasters, and starts again from zero.
pub fn Batch.take_canopy_points(edit self) -> Int { replace(edit @canopy_points, 0) }

// Passes on how many points each tile has been given, and starts again from zero.
pub fn Batch.report_counts<E>(edit self, directory: Directory, report: fn([u32]) fails E) fails E {
  for (key, tile) in directory.keyed { @counts[tile] += replace(edit @routes[key].count, 0) }
  @routes[directory.frame.no_tile()].count = 0
  report(@counts)
  @counts.fill(0)
}

// A bit for each place where a run of one key ends.
data Runs { ends: [u64; block_points / 64], count: Int }

simd fn find_runs(keys: [Key; block_points + 1], size: BlockSize) -> Runs {
  var runs = Runs { ends: [0; block_points / 64], count: 0 }
  for word in 0..size.ceil_div(64) {
    ends = masks.bitmask_x64(k => keys[64 * word + k] != keys[64 * word + k + 1])
    last = size - 1 - 64 * word
    runs.ends[word] = if last < 64 {
      (ends & (u64.max_value() >> (63 - last))) | (1 << last)
    } else {
      ends
    }

    runs.count += runs.ends[word].count_ones()
  }

  runs
}

inline fn Runs.each<E>(self, visit: fn(Int, Int) fails E) fails E {
  var start = 0
  for word, ends in @ends {
    var left = ends
    while left != 0 {
      end = 64 * word + masks.first_set_bit(left) + 1
      visit(replace(edit start, end), end)
      left = masks.clear_first_set_bit(left)
    }
  }
}

// Returns false if the run's tile has no raster in this batch, and can't be given one.
fn Batch.add_to_canopy(edit self, start: Int, end: Int, directory: Directory) -> Bool {
  route = @routes[@places.keys[start]]
  if route.bin == 0 { return false }
  tile = directory.packing.tile_at(route.bin - 1, route.first_cell)
  if @canopies.size == @max_canopies and not @canopies.has(tile) { return false }

  cells = directory.frame.layout.cells_per_tile()
  edit canopy = @canopies.get_or_insert_by(tile, () => List.filled(cells, raster.empty))
  directory.packing.keep_highest(edit canopy, @places.samples[start..end])
  @counts[tile] += u32(end - start)
  @canopy_points += end - start
  true
}

inline fn Batch.bin<E>(
  edit self,
  start: Int,
  end: Int,
  directory: Directory,
  unload: fn(Group, [u8]) fails E | Damage,
) fails E | Damage {
  var at = start
  while at < end {
    (keys, samples) = (@places.keys[at..end], @places.samples[at..end])
    at += fill_bins(keys, samples, edit @routes, edit @bins, edit @packed)
    if at == end { return }

    key = @places.keys[at]
    if @routes[key].bin > 0 {
      @unload_bin(@routes[key].bin, unload)
    } else {
      @bins[0].next = 0
      if key != directory.frame.no_tile() { fail Damage { flaw: :changed } }
    }

    at += 1
  }
}

// Stops after a sample that fills its bin, and returns its position. Otherwise it returns the end.
// It has no vectors, but `simd` gives it newer instructions and registers of its own.
simd fn fill_bins(
  keys: [Key],
  samples: [u32],
  edit routes: [Route],
  edit bins: [Bin],
  edit packed: [u8],
) -> Int {
  require samples.size == keys.size

  var at: Size = 0
  while at + 4 <= keys.size {
    for k in 0..4 {
      edit route = routes[keys[at + k]]
      route.count += 1
      if store(edit bins, edit packed, route, samples[at + k]) { return at + k }
    }

    at += 4
  }

  for last in at..keys.size {
    edit route = routes[keys[last]]
    route.count += 1
    if store(edit bins, edit packed, route, samples[last]) { return last }
  }

  keys.size
}

// Returns true if that fills the bin.
inline fn store(edit bins: [Bin], edit packed: [u8], route: Route, sample: u32) -> Bool {
  edit bin = bins[route.bin]
  at = bin.next
  packed.store_le32(at, sample | route.first_cell)
  packed.prefetch(Int(at) + 64)
  bin.next = at + sample_bytes
  bin.next == bin.end
}

fn Batch.unload_bin<E>(edit self, bin: u32, unload: fn(Group, [u8]) fails E) fails E {
  start = @bins[bin].end - @bin_bytes
  end = replace(edit @bins[bin].next, start)
  if end > start { unload(bin - 1, @packed[start..end]) }
}
