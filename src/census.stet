// What the first pass finds: the tiles that have points, and how many each of them has.
import cores
import ./grid { Grid, Tile }
import ./scan { Scan }
import ./schedule { Neighbors, Schedule, TileId }
import ./tile_counts { TileCounts }

// A tile's id is its position in `sorted`, which is in order from south to north.
pub type Census { sorted: TileCounts }

pub fn Census.new(take counts: Map<Tile, Int>) -> Census {
  var sorted = TileCounts()
  for (tile, count) in counts.into_list().sorted() { sorted.add(tile, count) }
  Census { sorted }
}

pub fn Census.tile_count(self) -> Size { @sorted.tiles.size }

pub fn Census.point_count(self) -> Int { @sorted.counts.sum() }

// Returns none for an empty tile.
pub inline fn Census.id_of(self, tile: Tile) -> TileId? { @sorted.position(tile) }

pub fn Census.tile(self, id: TileId) -> Tile { @sorted.tiles[id] }

pub fn Census.schedule(self) -> Schedule {
  Schedule(@sorted.counts, @sorted.tiles.map(tile => @neighbors_of(tile)))
}

fn Census.neighbors_of(self, tile: Tile) -> Neighbors {
  var block: Neighbors = [none; 9]
  for direction in 0..9 { block[direction] = @id_of(tile.neighbor(direction)) }
  block
}

// The scan touches more tiles than there's memory to keep track of.
pub data TooManyTiles { limit: Int }

pub TooManyTiles is Shown {
  fn text(self) -> LogLine {
    "the scan covers more than the {@limit} tiles that there's room for, so raise --memory, --tile or --cell"
  }
}

// Each worker counts one part of the scan, and adds its counts to the totals whenever they cover
// `tiles_per_worker` tiles.
pub data Limits { workers: Int, tiles_per_worker: Int, tiles: Int }

// The first pass.
pub fn count_points(scan: Scan, layout: Grid, limits: Limits) -> Census {
  part_bytes = (scan.end - scan.start).ceil_div(limits.workers)
  starts = List.filled_by(limits.workers, part => min(scan.start + part * part_bytes, scan.end))
  with Totals = Tally { max_tiles: limits.tiles } {
    _ = cores.map(starts, from => {
      count_part(scan, from, min(from + part_bytes, scan.end), layout, limits.tiles_per_worker)
    })

    Census(Totals.take_counts())
  }
}

fn count_part(scan: Scan, from: Int, to: Int, layout: Grid, max_tiles: Int) {
  var counts = TileCounts()
  scan.each_sample(from, to, layout, (tile, _) => {
    counts.add(tile, 1)
    if counts.tiles.size == max_tiles {
      Totals.add(counts)
      counts = TileCounts()
    }
  })

  Totals.add(counts)
}

type Tally { max_tiles: Int, counts: Map<Tile, Int> = Map() }

locked port Totals = Tally { add, take_counts }

fn Tally.add(edit self, part: TileCounts) fails TooManyTiles {
  for position, tile in part.tiles {
    if @counts.size == @max_tiles and not @counts.has(tile) {
      fail TooManyTiles { limit: @max_tiles }
    }

    @counts.get_or_insert(tile, 0) += part.counts[position]
  }
}

fn Tally.take_counts(edit self) -> Map<Tile, Int> { replace(edit @counts, Map()) }
