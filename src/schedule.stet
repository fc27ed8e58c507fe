// Decides when each tile may be worked on, and when it may be freed.
//
// Only tiles that have points are in the schedule at all, so an empty one is never waited for.

// A tile's position in the schedule.
pub type TileId = u32

// The tile in each `grid.Direction`, or none if that one is empty.
pub type Neighbors = [TileId?; 9]

// A tile goes through these in order. It's with a worker, or queued for one, during the three jobs.
pub type Stage =
  | filling   // Some of its points are still to come.
  | gridding  // It's sealed, and its points are being made into a raster.
  | gridded
  | smoothing
  | smoothed
  | searching
  | searched

pub type Schedule {
  pub readonly neighbors: List<Neighbors>,
  pub readonly stages: List<Stage>,

  // How many of each tile's points haven't arrived yet.
  pub readonly missing: List<Int>,

  // How many of each tile's neighbors haven't been searched yet, and so still need its rasters.
  pub readonly references: List<u8>,
}
  claim @stages.size == @neighbors.size
    and @missing.size == @neighbors.size
    and @references.size == @neighbors.size
  claim are_mutual(@neighbors)
  claim every method { @neighbors == old @neighbors }

  // A tile is sealed exactly when all of its points have arrived.
  claim every tile, stage in @stages { (stage == :filling) == (@missing[tile] > 0) }

  // Its smoothing and its search are released once all its neighbors are ready, and no sooner.
  claim every tile, stage in @stages {
    stage.has_reached(:smoothing) == have_reached(@stages, @neighbors[tile], :gridded)
  }
  claim every tile, stage in @stages {
    stage.has_reached(:searching) == have_reached(@stages, @neighbors[tile], :smoothed)
  }

  claim every tile, count in @references { count == count_unsearched(@stages, @neighbors[tile]) }

// `counts` has the number of points in each tile.
pub fn Schedule.new(take counts: List<Int>, take neighbors: List<Neighbors>) -> Schedule {
  require counts.size == neighbors.size, counts.all(count => count > 0), are_mutual(neighbors)

  claim result.missing == old counts and result.neighbors == old neighbors

  Schedule {
    stages: List.filled(counts.size, Stage.filling),
    references: neighbors.map(block => u8(block.count(neighbor => neighbor is not none))),
    missing: counts,
    neighbors,
  }
}

// Records that some of a tile's points have arrived, and returns true if that seals it.
pub fn Schedule.receive(edit self, tile: TileId, count: Int) -> Bool {
  require tile < @missing.size, 0 < count <= @missing[tile]

  claim @missing == (old @missing).with_item_at(tile, old @missing[tile] - count)
  claim result == (@missing[tile] == 0)
  claim @stages == if result { (old @stages).with_item_at(tile, :gridding) } else { old @stages }

  @missing[tile] -= count
  if @missing[tile] > 0 { return false }
  @stages[tile] = :gridding
  true
}

// Returns the tiles that can now be smoothed.
pub fn Schedule.finish_gridding(edit self, tile: TileId) -> List<TileId> {
  require tile < @stages.size, @stages[tile] == :gridding

  claim is_advance(old @stages, @stages, tile, :gridded, :smoothing, result)

  advance(edit @stages, @neighbors, tile, :gridded, :smoothing)
}

// Returns the tiles that can now be searched.
pub fn Schedule.finish_smoothing(edit self, tile: TileId) -> List<TileId> {
  require tile < @stages.size, @stages[tile] == :smoothing

  claim is_advance(old @stages, @stages, tile, :smoothed, :searching, result)

  advance(edit @stages, @neighbors, tile, :smoothed, :searching)
}

// Returns the tiles that can now be freed.
pub fn Schedule.finish_search(edit self, tile: TileId) -> List<TileId> {
  require tile < @stages.size, @stages[tile] == :searching

  claim @stages == (old @stages).with_item_at(tile, :searched)

  // A tile is freed just when the last of the tiles that need it has been searched.
  claim every other: TileId {
    result.has(other)
      == (other < @stages.size
        and have_reached(@stages, @neighbors[other], :searched)
        and not have_reached(old @stages, @neighbors[other], :searched))
  }

  claim has_no_repeats(result)

  @stages[tile] = :searched
  var unused = List<TileId>()
  block = @neighbors[tile]
  for done, slot in block {
    invariant @references.size == @stages.size and has_no_repeats(unused)
    invariant every other: TileId {
      if other < @stages.size {
        @references[other] == (old @references)[other] - Int(is_among(block, done, other))
      }
    }

    invariant every other: TileId {
      unused.has(other) == (is_among(block, done, other) and @references[other] == 0)
    }

    neighbor = slot else continue
    @references[neighbor] -= 1
    if @references[neighbor] == 0 { unused.push(neighbor) }
  }

  prove every other, around in @neighbors {
    have_reached(@stages, around, :searched) == (count_unsearched(@stages, around) == 0)
      and have_reached(old @stages, around, :searched)
        == (count_unsearched(old @stages, around) == 0)
      and count_unsearched(@stages, around)
        == count_unsearched(old @stages, around) - Int(is_among(block, 9, other))
  } by {
    search_drops_one_reference(old @stages, @neighbors, tile, other)
  }

  unused
}

// Moves `tile` to `finished`, and starts the `next` job of each tile that was only waiting for
// that.
fn advance(
  edit stages: [Stage],
  neighbors: [Neighbors],
  tile: TileId,
  finished: Stage,
  next: Stage,
) -> List<TileId> {
  proved require stages.size == neighbors.size and tile < stages.size and are_mutual(neighbors)
  proved require Int(stages[tile]) + 1 == Int(finished) and Int(finished) + 1 == Int(next)
  proved require every other, stage in stages {
    stage.has_reached(next) == have_reached(stages, neighbors[other], finished)
  }

  claim is_advance(old stages, stages, tile, finished, next, result)
  claim every other, stage in stages {
    stage.has_reached(next) == have_reached(stages, neighbors[other], finished)
  }

  stages[tile] = finished
  var released = List<TileId>()
  block = neighbors[tile]
  spec start = stages
  for done, slot in block {
    invariant is_advance(old stages, stages, tile, finished, next, released)
    invariant every other, stage in stages {
      stage
        == if start[other] == finished
            and have_reached(start, neighbors[other], finished)
            and is_among(block, done, other) {
              next
            } else {
              start[other]
            }
    }

    neighbor = slot else continue
    if stages[neighbor] == finished and are_ready(stages, neighbors[neighbor], finished) {
      stages[neighbor] = next
      released.push(neighbor)
    }
  }

  prove every around in neighbors {
    have_reached(stages, around, finished) == have_reached(start, around, finished)
  }

  prove every other, around in neighbors {
    is_among(block, 9, other) == is_among(around, 9, tile)
  } by {
    each_is_among_the_others(neighbors, tile, other)
  }

  released
}

fn are_ready(stages: [Stage], block: Neighbors, stage: Stage) -> Bool {
  claim result == have_reached(stages, block, stage)

  block.all(slot => if slot is some(tile) {
    tile < stages.size and Int(stages[tile]) >= Int(stage)
  } else {
    true
  })
}

// Each tile is in the middle of its own block, and in the opposite direction from each neighbor.
fn are_mutual(neighbors: [Neighbors]) -> Bool {
  every tile in 0..neighbors.size {
    every direction in 0..9 { is_mutual(neighbors, tile, direction) }
  }
}

fn is_mutual(neighbors: [Neighbors], tile: Int, direction: Int) -> Bool {
  require 0 <= tile < neighbors.size, 0 <= direction < 9

  block = neighbors[tile]
  other = block[direction] else return direction != 4
  if other >= neighbors.size or (direction == 4) != (other == tile) { return false }
  (neighbors[other][8 - direction] is some(back) and back == tile)
    and every earlier in 0..direction { block[earlier] != other }
}

// Nothing can get stuck: if all the points have arrived and no job is out, every tile is searched.
pub proof fn no_tile_is_left_waiting(schedule: Schedule) {
  require every count in schedule.missing { count == 0 }
  require every stage in schedule.stages { stage is not :gridding | :smoothing | :searching }

  claim every stage in schedule.stages { stage == :searched }

  prove every stage in schedule.stages { stage.has_reached(:smoothed) }
}

pub proof fn a_neighbor_sees_the_tile_too(schedule: Schedule, tile: TileId, direction: Int) {
  require tile < schedule.neighbors.size, 0 <= direction < 9

  claim if schedule.neighbors[tile][direction] is some(other) {
    other < schedule.neighbors.size and schedule.neighbors[other][8 - direction] == tile
  }

  prove is_mutual(schedule.neighbors, tile, direction)
}

// The rest of this file is only used by the claims and their proofs.

pub spec fn Stage.has_reached(self, stage: Stage) -> Bool { Int(self) >= Int(stage) }

// "All the neighbors are ready", as the claims mean it. The code has a test of its own, so that one
// slip can't change both.
pub spec fn have_reached(stages: [Stage], block: Neighbors, stage: Stage) -> Bool {
  every direction in 0..9 {
    if block[direction] is some(tile) { tile < stages.size and stages[tile].has_reached(stage) }
  }
}

spec fn is_unsearched(stages: [Stage], slot: TileId?) -> Bool {
  slot is some(tile) and tile < stages.size and stages[tile] != :searched
}

spec fn count_unsearched(stages: [Stage], block: Neighbors) -> Int {
  block.count(slot => is_unsearched(stages, slot))
}

// The `released` tiles, each listed once, have just moved to `next`. Only `tile` has moved besides.
spec fn is_advance(
  before: [Stage],
  after: [Stage],
  tile: TileId,
  finished: Stage,
  next: Stage,
  released: [TileId],
) -> Bool {
  before.size == after.size
    and has_no_repeats(released)
    and (every other in released {
      other < before.size and (other == tile or before[other] == finished)
    })
    and every other, stage in after {
      stage
        == if released.any(each => each == other) {
          next
        } else if other == tile {
          finished
        } else {
          before[other]
        }
    }
}

pub spec fn has_no_repeats(tiles: [TileId]) -> Bool {
  every later in 0..tiles.size {
    every earlier in 0..later { tiles[earlier] != tiles[later] }
  }
}

// Whether `tile` is in one of the block's first `count` directions.
pub spec fn is_among(block: Neighbors, count: Int, tile: Int) -> Bool {
  any direction in 0..9 {
    direction < count and block[direction] is some(found) and found == tile
  }
}

proof fn each_is_among_the_others(neighbors: [Neighbors], first: Int, second: Int) {
  require are_mutual(neighbors), 0 <= first < neighbors.size, 0 <= second < neighbors.size

  claim is_among(neighbors[first], 9, second) == is_among(neighbors[second], 9, first)
}

proof fn search_drops_one_reference(
  stages: [Stage],
  neighbors: [Neighbors],
  tile: Int,
  other: Int,
) {
  require are_mutual(neighbors),
    stages.size == neighbors.size,
    0 <= tile < stages.size,
    0 <= other < stages.size
  require stages[tile] != :searched

  claim count_unsearched(stages.with_item_at(tile, :searched), neighbors[other])
    == count_unsearched(stages, neighbors[other]) - Int(is_among(neighbors[tile], 9, other))

  each_is_among_the_others(neighbors, tile, other)
}
