// The census is the pass that finds which tiles have points, and how many each of them has.
import cores
import masks
import ./damage { Damage }
import ./grid { Height, Tile }
import ./locator { Frame, Key, Locator }
import ./parts { Parts, Progress }
import ./places { lanes }
import ./scan { Reader, Scan }
import ./schedule { Neighbors, Schedule, TileId, is_among }
import ./summary { Summary }
import ./tile_counts { TileCounts }

// A tile's id is its position in `sorted`, which is in order from south to north.
pub type Census { sorted: TileCounts, pub readonly tallest: Height, pub readonly summary: Summary }

pub fn Census.new(
  take counts: Map<Tile, Int>,
  tallest: Height = grid.max_height_cm,
  summary: Summary = Summary {},
) -> Census {
  var sorted = TileCounts()
  for (tile, count) in counts.into_list().sorted() { sorted.add(tile, count) }
  Census { sorted, tallest, summary }
}

pub fn Census.tile_count(self) -> Size { @sorted.tiles().size }

pub fn Census.point_count(self) -> Int { @sorted.counts.sum() }

// This includes the points that are in no tile because they're outside the scan's bounds.
pub fn Census.whole_point_count(self) -> Int { @point_count() + @summary.outside }

// Returns none for an empty tile.
pub inline fn Census.id_of(self, tile: Tile) -> TileId? { @sorted.position(tile) }

pub fn Census.tile(self, id: TileId) -> Tile { @sorted.tiles()[id] }

pub fn Census.schedule(self) -> Schedule {
  claim result.missing == @sorted.counts and result.neighbors.size == @sorted.tiles().size

  // A tile waits for every tile with points that it touches, and for no other.
  claim every id, tile in @sorted.tiles() {
    every other_id, other in @sorted.tiles() {
      is_among(result.neighbors[id], 9, other_id) == touches(tile, other)
    }
  }

  // Each of those is in its true direction.
  claim every id, tile in @sorted.tiles() {
    is_block_of(result.neighbors[id], tile, @sorted.tiles())
  }

  Schedule(@sorted.counts, @sorted.tiles().map(tile => @neighbors_of(tile)))
}

fn Census.neighbors_of(self, tile: Tile) -> Neighbors {
  claim is_block_of(result, tile, @sorted.tiles())

  var block: Neighbors = [none; 9]
  for direction in 0..9 { block[direction] = @id_of(tile.neighbor(direction)) }
  block
}

spec fn touches(a: Tile, b: Tile) -> Bool {
  -1 <= a.row - b.row <= 1 and -1 <= a.column - b.column <= 1
}

// Each direction has the id of the tile that lies that way, or none if that one has no points.
spec fn is_block_of(block: Neighbors, tile: Tile, tiles: [Tile]) -> Bool {
  every direction in 0..9 {
    if block[direction] is some(id) {
      id < tiles.size and lies_toward(tiles[id], tile, direction)
    } else {
      every other in tiles { not lies_toward(other, tile, direction) }
    }
  }
}

spec fn lies_toward(other: Tile, tile: Tile, direction: Int) -> Bool {
  touches(tile, other)
    and direction == 4 + 3 * (other.row - tile.row) + (other.column - tile.column)
}

// The scan touches more tiles than there's memory to keep track of. Fewer workers leave room for
// more.
pub data TooManyTiles { limit: Int, workers: Int }

pub TooManyTiles is Shown {
  fn text(self) -> LogLine {
    or_threads: LogLine = if @workers > 1 { ", or lower --threads" } else { "" }
    "the scan covers more than the {@limit} tiles that there's room for, so raise --memory, --tile or --cell{or_threads}"
  }
}

// Workers take `part_bytes` of the scan at a time. Each adds its counts to the totals at the end,
// or when its strays cover `tiles_per_worker` tiles.
pub data Limits {
  workers: Int,
  part_bytes: Int,
  buffer_bytes: Int,
  tiles_per_worker: Int,
  tiles: Int,
}

pub fn count_points(scan: Scan, frame: Frame, limits: Limits) -> Census {
  unread = Parts(scan, limits.part_bytes)
  workers = unread.workers(limits.workers)
  tiles = with Progress = take unread,
      Counts = Tally { max_tiles: limits.tiles, workers: limits.workers } {
    cores.each(workers, _ => count_parts(scan, frame, limits))
    Counts.finish(Progress.finish())
  }

  if scan.ground is some(ground) and ground.summary.checksum != tiles.summary.checksum {
    fail Damage { flaw: :changed }
  }

  tiles
}

fn count_parts(scan: Scan, frame: Frame, limits: Limits) {
  var reader = Reader(frame.center, limits.buffer_bytes), places = Locator(frame)
  var by_key = List.filled(frame.no_tile() + 1, 0), by_tile = TileCounts()
  parts.read_each((from, to) => scan.each_block(from, to, edit reader, points => {
    places.find_tiles(points)
    count_keys(places.keys[..places.size], edit by_key)
    for (tile, _) in places.strays { add_count(edit by_tile, tile, 1, limits) }
  }))

  for key, count in by_key[..frame.no_tile()] {
    if count > 0 { add_count(edit by_tile, frame.tile(u32(key)), count, limits) }
  }

  hand_over(by_tile)
  Counts.add_height(places.tallest)
}

// In the order of a flight, a whole row of points is usually in one tile.
simd fn count_keys(keys: [Key], edit counts: [Int]) {
  for at in 0..keys.size / lanes {
    row = keys[at * lanes..][..lanes]
    if masks.bitmask_x16(k => row[k] != row[0]) == 0 {
      counts[row[0]] += lanes
    } else {
      for key in row { counts[key] += 1 }
    }
  }

  for key in keys.last_items(keys.size % lanes) { counts[key] += 1 }
}

inline fn add_count(edit counts: TileCounts, tile: Tile, count: Int, limits: Limits) {
  counts.add(tile, count)
  if counts.tiles().size == limits.tiles_per_worker {
    hand_over(replace(edit counts, TileCounts()))
  }
}

// Once damage has been found, that's what is reported, even if there are too many tiles as well.
fn hand_over(counts: TileCounts) {
  if not Progress.is_damaged() { Counts.add(counts) }
}

type Tally { max_tiles: Int, workers: Int, counts: Map<Tile, Int> = Map(), tallest: Height = 0 }

locked port Counts = Tally { add, add_height, finish }

fn Tally.add(edit self, part: TileCounts) fails TooManyTiles {
  for position, tile in part.tiles() {
    if @counts.size == @max_tiles and not @counts.has(tile) {
      fail TooManyTiles { limit: @max_tiles, workers: @workers }
    }

    @counts.get_or_insert(tile, 0) += part.counts[position]
  }
}

fn Tally.add_height(edit self, height: Height) { @tallest = max(@tallest, height) }

fn Tally.finish(edit self, summary: Summary) -> Census {
  Census(replace(edit @counts, Map()), @tallest, summary)
}
