// Divides a batch of the scan's points among their tiles. Each worker does this on its own, and
// hands over what it has at the end of the batch.
//
// Points in the order of a flight come in long runs, and go straight into rasters of the few tiles
// that the batch covers. Scattered points go into a bin for each group of tiles.
import masks
import ./block { Block }
import ./census { Census }
import ./damage { Damage }
import ./locator { Frame, Key, Locator }
import ./packing { Group, Packing, sample_bytes }
import ./raster { Level }
import ./schedule { TileId }

// A block's points count as scattered if its runs are shorter than this, on average.
const min_run = 16

// These stand for a tile's id. The second is for a place that's absent or has a stray.
const uncounted = u32.max_value()
const no_tile = uncounted - 1

// What every worker needs in order to bin a point.
pub type Directory {
  tiles: read Census,
  pub readonly frame: Frame,
  pub readonly packing: Packing,
  ids: List<TileId>,
}

pub fn Directory.new(tiles: read Census, frame: Frame, packing: Packing) -> Directory {
  var ids = tiles.ids_by_key(frame, otherwise: uncounted)
  ids[frame.no_tile()] = no_tile
  Directory { tiles, frame, packing, ids }
}

// A bin's room ends at `end` among the packed samples, and the next one goes at `next`.
data Bin { next: u32, end: u32 }

// A worker reuses this from one batch to the next.
pub type Batch {
  places: Locator,

  // How many points each tile has been given.
  pub readonly counts: List<u32>,
  canopies: Map<TileId, List<Level>> = Map(),
  max_canopies: Int,
  bins: List<Bin>,
  bin_bytes: u32,
  packed: List<u8>,
}

pub fn Batch.new(directory: Directory, bin_samples: Int, max_canopies: Int) -> Batch {
  require bin_samples > 0

  tiles = directory.tiles.tile_count()
  groups = directory.packing.group_count(tiles)
  size = bin_samples * sample_bytes
  Batch {
    places: Locator(directory.frame),
    counts: List.filled(tiles, 0),
    max_canopies,
    bins: List.filled_by(groups, group => Bin {
      next: u32(group * size),
      end: u32((group + 1) * size),
    }),
    bin_bytes: u32(size),
    packed: List.filled(groups * size, 0),
  }
}

// Passes the samples of any bin that fills up to `unload`.
pub fn Batch.add<E>(
  edit self,
  points: Block,
  directory: Directory,
  unload: fn(Group, [u8]) fails E | Damage,
) fails E | Damage {
  @places.find_cells(points, directory.packing)
  if @places.tallest > directory.tiles.tallest { fail Damage { flaw: :changed } }

  runs = find_runs(@places.keys, @places.size)
  if runs.count * min_run > @places.size {
    @bin(0, @places.size, directory, unload)
  } else {
    runs.each((start, end) => {
      if not @add_to_canopy(start, end, directory) { @bin(start, end, directory, unload) }
    })
  }

  for index in 0..@places.strays.size {
    (place, sample) = @places.strays[index]
    tile = directory.tiles.id_of(place) else fail Damage { flaw: :changed }
    @counts[tile] += 1
    if store(edit @bins, edit @packed, directory.packing, tile, directory.packing.pack(sample)) {
      @unload_bin(directory.packing.group_of(tile), unload)
    }
  }
}

// Whether the batch has samples for most of the estate.
pub fn Batch.is_widespread(self) -> Bool {
  2 * @bins.count(bin => bin.end - bin.next < @bin_bytes) > @bins.size + 1
}

pub fn Batch.unload_bins<E>(edit self, unload: fn(Group, [u8]) fails E) fails E {
  for group in 0..@bins.size { @unload_bin(u32(group), unload) }
}

pub fn Batch.take_canopies(edit self) -> List<(TileId, List<Level>)> {
  replace(edit @canopies, Map()).into_list()
}

pub fn Batch.clear_counts(edit self) { @counts.fill(0) }

// A bit for each place where a run of one key ends.
data Runs { ends: [u64; block.block_points / 64], count: Int }

simd fn find_runs(keys: [Key; block.block_points + 1], size: block.BlockSize) -> Runs {
  var runs = Runs { ends: [0; block.block_points / 64], count: 0 }
  for word in 0..size.ceil_div(64) {
    ends = masks.bitmask_x64(k => keys[64 * word + k] != keys[64 * word + k + 1])
    last = size - 1 - 64 * word
    runs.ends[word] = if last < 64 {
      (ends & (u64.max_value() >> (63 - last))) | (1 << last)
    } else {
      ends
    }

    runs.count += runs.ends[word].count_ones()
  }

  runs
}

inline fn Runs.each<E>(self, visit: fn(Int, Int) fails E) fails E {
  var start = 0
  for word, ends in @ends {
    var left = ends
    while left != 0 {
      end = 64 * word + masks.first_set_bit(left) + 1
      visit(replace(edit start, end), end)
      left = masks.clear_first_set_bit(left)
    }
  }
}

// Returns false if the run's tile has no raster in this batch, and can't be given one.
fn Batch.add_to_canopy(edit self, start: Int, end: Int, directory: Directory) -> Bool {
  tile = directory.ids[@places.keys[start]]
  if tile >= @counts.size { return false }
  if @canopies.size == @max_canopies and not @canopies.has(tile) { return false }

  cells = directory.frame.layout.cells_per_tile()
  edit canopy = @canopies.get_or_insert_by(tile, () => List.filled(cells, raster.empty))
  directory.packing.keep_highest(edit canopy, @places.samples[start..end])
  @counts[tile] += u32(end - start)
  true
}

inline fn Batch.bin<E>(
  edit self,
  start: Int,
  end: Int,
  directory: Directory,
  unload: fn(Group, [u8]) fails E | Damage,
) fails E | Damage {
  var at = start
  while at < end {
    (keys, samples) = (@places.keys[at..end], @places.samples[at..end])
    at += fill_bins(
      keys,
      samples,
      directory.ids,
      directory.packing,
      edit @counts,
      edit @bins,
      edit @packed,
    )
    if at == end { return }

    tile = directory.ids[@places.keys[at]]
    if tile == uncounted { fail Damage { flaw: :changed } }
    if tile != no_tile { @unload_bin(directory.packing.group_of(tile), unload) }
    at += 1
  }
}

// Returns the position of the first sample that has no tile or that fills its bin, or else the end.
simd fn fill_bins(
  keys: [Key],
  samples: [u32],
  ids: [TileId],
  packing: Packing,
  edit counts: [u32],
  edit bins: [Bin],
  edit packed: [u8],
) -> Int {
  require samples.size == keys.size

  for at, key in keys {
    tile = ids[key]
    if tile >= counts.size { return at }
    counts[tile] += 1
    if store(edit bins, edit packed, packing, tile, samples[at]) { return at }
  }

  keys.size
}

// Returns true if that fills the bin.
inline fn store(
  edit bins: [Bin],
  edit packed: [u8],
  packing: Packing,
  tile: TileId,
  sample: u32,
) -> Bool {
  edit bin = bins[packing.group_of(tile)]
  at = bin.next
  packed.store_le32(at, packing.move_to(sample, tile))
  packed.prefetch(Int(at) + 64)
  bin.next = at + sample_bytes
  bin.next == bin.end
}

fn Batch.unload_bin<E>(edit self, group: Group, unload: fn(Group, [u8]) fails E) fails E {
  start = @bins[group].end - @bin_bytes
  end = replace(edit @bins[group].next, start)
  if end > start { unload(group, @packed[start..end]) }
}
