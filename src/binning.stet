// Groups a batch of the scan's points by tile, with a counting sort. Each worker does this on its
// own, so that all it has to do under the lock is copy one run of samples for each tile.
import ./census { Census }
import ./damage { Damage }
import ./grid { Sample }
import ./locator { Frame, Locator }
import ./sample_pool { sample_bytes }
import ./scan { Reader, Scan }
import ./schedule { TileId }

// The samples `start..end` of a batch.
pub data Bin { tile: TileId, start: u32, end: u32 }

// A worker reuses these buffers from one batch to the next.
pub type Batch {
  pub readonly bins: List<Bin> = [],
  packed: List<u8> = [],
  in_scan_order: List<(TileId, Sample)> = [],

  // For each tile, first its count, and then where its next sample goes.
  places: List<u32>,
}

pub fn Batch.new(tiles: Size, max_points: Size) -> Batch {
  var batch = Batch { places: List.filled(tiles, 0) }
  batch.bins.reserve_exact(min(tiles, max_points))
  batch.packed.reserve_exact(max_points * sample_bytes)
  batch.in_scan_order.reserve_exact(max_points)
  batch
}

pub fn Batch.samples(self, bin: Bin) -> [u8] {
  @packed[bin.start * sample_bytes..bin.end * sample_bytes]
}

// Replaces the batch with the points in the scan's bytes `from..to`.
pub fn Batch.load(edit self, scan: Scan, from: Int, to: Int, frame: Frame, tiles: Census) {
  @in_scan_order.clear()
  @places.fill(0)
  var reader = Reader(frame.center), found = Locator(frame)
  ids = tiles.ids_by_key(frame, otherwise: u32.max_value())
  scan.each_block(from, to, edit reader, points => {
    found.find_cells(points)
    for place, key in found.keys[..found.size] {
      if key == frame.no_tile() { continue }
      if ids[key] == u32.max_value() { fail Damage { flaw: :changed } }
      word = found.samples[place]
      @add(ids[key], Sample { cell: u16.wrap(word), height: u16(word >> 16) })
    }

    for (tile, sample) in found.strays {
      @add(tiles.id_of(tile) else fail Damage { flaw: :changed }, sample)
    }
  })

  @lay_out_bins()
  @packed.grow_to(@in_scan_order.size * sample_bytes, 0)
  for (tile, sample) in @in_scan_order {
    sample_pool.store_sample(edit @packed, @places[tile], sample)
    @places[tile] += 1
  }
}

inline fn Batch.add(edit self, tile: TileId, sample: Sample) {
  @in_scan_order.push((tile, sample))
  @places[tile] += 1
}

fn Batch.lay_out_bins(edit self) {
  @bins.clear()
  var start: u32 = 0
  for tile, edit place in @places {
    if place == 0 { continue }
    end = start + place
    @bins.push(Bin { tile: u32(tile), start, end })
    place = start
    start = end
  }
}
