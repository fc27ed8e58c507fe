// Decides when each tile may be worked on, and when it may be freed.
//
// Only tiles that have points are in the schedule at all, so an empty one is never waited for.

// A tile's position in the schedule.
pub type TileId = u32

// The tile in each `grid.Direction`, or none if that one is empty.
pub type Neighbors = [TileId?; 9]

// A tile goes through these in order. It's with a worker, or queued for one, during the three jobs.
pub type Stage =
  | filling   // Some of its points are still to come.
  | gridding  // It's sealed, and its points are being made into a raster.
  | gridded
  | smoothing
  | smoothed
  | searching
  | searched

pub type Schedule {
  pub readonly neighbors: List<Neighbors>,
  pub readonly stages: List<Stage>,

  // How many of each tile's points haven't arrived yet.
  pub readonly missing: List<Int>,

  // How many of each tile's neighbors haven't been searched yet, and so still need its rasters.
  pub readonly references: List<u8>,
}

// `counts` has the number of points in each tile.
pub fn Schedule.new(take counts: List<Int>, take neighbors: List<Neighbors>) -> Schedule {
  require counts.size == neighbors.size, counts.all(count => count > 0)

  Schedule {
    stages: List.filled(counts.size, Stage.filling),
    references: neighbors.map(block => u8(block.count(neighbor => neighbor is not none))),
    missing: counts,
    neighbors,
  }
}

// Records that some of a tile's points have arrived, and returns true if that seals it.
pub fn Schedule.receive(edit self, tile: TileId, count: Int) -> Bool {
  require tile < @missing.size, 0 < count <= @missing[tile]

  @missing[tile] -= count
  if @missing[tile] > 0 { return false }
  @stages[tile] = :gridding
  true
}

// Returns the tiles that can now be smoothed.
pub fn Schedule.finish_gridding(edit self, tile: TileId) -> List<TileId> {
  require tile < @stages.size, @stages[tile] == :gridding

  @advance(tile, :gridded, :smoothing)
}

// Returns the tiles that can now be searched.
pub fn Schedule.finish_smoothing(edit self, tile: TileId) -> List<TileId> {
  require tile < @stages.size, @stages[tile] == :smoothing

  @advance(tile, :smoothed, :searching)
}

// Returns the tiles that can now be freed.
pub fn Schedule.finish_search(edit self, tile: TileId) -> List<TileId> {
  require tile < @stages.size, @stages[tile] == :searching

  @stages[tile] = :searched
  var unused = List<TileId>()
  for slot in @neighbors[tile] {
    neighbor = slot else continue
    @references[neighbor] -= 1
    if @references[neighbor] == 0 { unused.push(neighbor) }
  }

  unused
}

// Moves `tile` to `finished`, and starts the `next` job of each tile that was only waiting for
// that.
fn Schedule.advance(edit self, tile: TileId, finished: Stage, next: Stage) -> List<TileId> {
  @stages[tile] = finished
  var released = List<TileId>()
  for slot in @neighbors[tile] {
    neighbor = slot else continue
    if @stages[neighbor] == finished and have_reached(@stages, @neighbors[neighbor], finished) {
      @stages[neighbor] = next
      released.push(neighbor)
    }
  }

  released
}

fn have_reached(stages: [Stage], block: Neighbors, stage: Stage) -> Bool {
  block.all(slot => if slot is some(tile) { Int(stages[tile]) >= Int(stage) } else { true })
}
