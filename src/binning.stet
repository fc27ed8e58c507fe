// Groups a batch of the scan's points by tile, with a counting sort. Each worker does this on its
// own, so that all it has to do under the lock is copy one run of samples for each tile.
import ./census { Census }
import ./damage { Damage }
import ./grid { Grid, Sample }
import ./sample_pool { sample_bytes }
import ./scan { Scan }
import ./schedule { TileId }

// The samples `start..end` of a batch.
pub data Bin { tile: TileId, start: u32, end: u32 }

// A worker reuses these buffers from one batch to the next.
pub type Batch {
  pub readonly bins: List<Bin> = [],
  packed: List<u8> = [],
  in_scan_order: List<(TileId, Sample)> = [],

  // For each tile, first its count, and then where its next sample goes.
  places: List<u32>,
}

pub fn Batch.new(tiles: Size, max_points: Size) -> Batch {
  var batch = Batch { places: List.filled(tiles, 0) }
  batch.bins.reserve_exact(min(tiles, max_points))
  batch.packed.reserve_exact(max_points * sample_bytes)
  batch.in_scan_order.reserve_exact(max_points)
  batch
}

pub fn Batch.samples(self, bin: Bin) -> [u8] {
  @packed[bin.start * sample_bytes..bin.end * sample_bytes]
}

// Replaces the batch with the points in the scan's bytes `from..to`.
pub fn Batch.load(edit self, scan: Scan, from: Int, to: Int, layout: Grid, tiles: Census) {
  @in_scan_order.clear()
  @places.fill(0)
  scan.each_sample(from, to, layout, (tile, sample) => {
    id = tiles.id_of(tile) else fail Damage { flaw: :changed }
    @in_scan_order.push((id, sample))
    @places[id] += 1
  })

  @lay_out_bins()
  @packed.grow_to(@in_scan_order.size * sample_bytes, 0)
  for (tile, sample) in @in_scan_order {
    sample_pool.store_sample(edit @packed, @places[tile], sample)
    @places[tile] += 1
  }
}

fn Batch.lay_out_bins(edit self) {
  @bins.clear()
  var start: u32 = 0
  for tile, edit place in @places {
    if place == 0 { continue }
    end = start + place
    @bins.push(Bin { tile: u32(tile), start, end })
    place = start
    start = end
  }
}
