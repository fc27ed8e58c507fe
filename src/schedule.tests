import random
import ./census { Census }
import ./grid { Tile }

// Each character is a tile's count, and a dot is an empty tile.
fn census_of(rows: [Str]) -> Census {
  var counts = Map<Tile, Int>()
  for row, text in rows {
    for column, digit in text.bytes {
      if digit.to_digit(10) is some(count) { counts[Tile { row, column }] = count }
    }
  }

  Census(counts)
}

test "two tiles wait for each other at each stage" {
  var plan = census_of(["3.", ".1"]).schedule()
  expect not plan.receive(0, 2)
  expect plan.receive(1, 1) and plan.finish_gridding(1) == []
  expect plan.receive(0, 1) and plan.finish_gridding(0) == [0, 1]
  expect plan.finish_smoothing(0) == [] and plan.finish_smoothing(1) == [0, 1]
  expect plan.finish_search(1) == [] and plan.finish_search(0) == [0, 1]
}

test "a tile among empty ones is finished and freed before any other point arrives" {
  var plan = census_of(["1.9", "..9", "999"]).schedule()
  expect plan.receive(0, 1)
  expect plan.finish_gridding(0) == [0]
  expect plan.finish_smoothing(0) == [0]
  expect plan.finish_search(0) == [0]
}

fn touches(a: Tile, b: Tile) -> Bool {
  (a.row - b.row).abs() <= 1 and (a.column - b.column).abs() <= 1
}

test "in any order, a tile is released just when those that it touches are ready" (
  seed: u64,
  points: u8,
) {
  var rng = random.new(seed), counts = Map<Tile, Int>()
  for _ in 0..Int(points) % 40 {
    counts.increment(Tile { row: rng.between(-2, 2), column: rng.between(-2, 1) })
  }

  found = Census(counts)
  tiles = List.filled_by(found.tile_count(), id => found.tile(u32(id)))
  ids = List.filled_by(tiles.size, id => u32(id))

  // A tile is released four times: for each of its three jobs, and then to be freed.
  var plan = found.schedule(), releases = ids.map(_ => 0), jobs_done = ids.map(_ => 0)
  while rng.choice(ids.filter(id => releases[id] == 0 or jobs_done[id] < min(releases[id], 3)))
      is some(id) {
    if releases[id] == 0 {
      counts[tiles[id]] -= 1
      releases[id] += Int(plan.receive(id, 1))
    } else {
      jobs_done[id] += 1
      released = match jobs_done[id] {
        1 => plan.finish_gridding(id)
        2 => plan.finish_smoothing(id)
        else => plan.finish_search(id)
      }

      for other in released { releases[other] += 1 }
    }

    for i, tile in tiles {
      slowest =
        ids.filter(other => touches(tile, tiles[other])).map(other => jobs_done[other]).min()
      expect some(releases[i])
        == if counts[tile] > 0 { some(0) } else { slowest.map(jobs => jobs + 1) }
    }
  }

  expect releases.all(count => count == 4)
}
