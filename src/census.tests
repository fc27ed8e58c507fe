import io
import system { FakeDisk }
import ./fixtures { frame_of }
import ./grid { Grid }

with Fs, Disk, FileInfo, FileControl = FakeDisk.new()

fn count_text(text: Str, workers: Int, tiles: Int) -> Census {
  Fs.files["scan"] = copy text.bytes
  file = io.open("scan")
  count_points(Scan(file), frame_of(Grid { cell_mm: 500, tile_side: 4 }), Limits {
    workers,
    part_bytes: text.size / 7 + 1,
    buffer_bytes: 999,
    tiles_per_worker: 3,
    tiles,
  })
}

test "each point is counted once, in its own tile" (seed: u64, count: u8) {
  points = fixtures.scatter(seed, count, 4, :rough)
  var expected = Map<Tile, Int>()
  for point in points {
    expected.increment(Tile { row: point.y.floor_div(2000), column: point.x.floor_div(2000) })
  }

  found = count_text(fixtures.as_text(points), each(1, 3), 16)
  expect found.sorted.tiles() == expected.keys().sorted()
  expect found.sorted.counts == found.sorted.tiles().map(tile => expected[tile])
  expect found.tallest == (points.map(point => point.height).max() else 0)
}

test "long runs of points in one tile are counted" {
  text = "0 0 1\n".repeat(300) + "2 0 1\n".repeat(101) + "90 0 1\n".repeat(200)
  expect count_text(text, 2, 3).sorted.counts == [300, 101, 200]
}

test "only tiles with points count toward the limit, however far apart they are" {
  text = "0 0 1\n1e9 1e9 1\n-1e9 0 1\n0 1 1\n"
  expect count_text(text, 2, 3).tile_count() == 3
  expect count_text(text, 2, 2) fails TooManyTiles { limit: 2, workers: 2 }
}

test "fewer threads are only suggested if there's more than one worker" {
  advice = "the scan covers more than the 9 tiles that there's room for, so raise --memory, --tile or --cell"
  expect "{TooManyTiles { limit: 9, workers: 1 }}" == advice
  expect "{TooManyTiles { limit: 9, workers: each(2, 16) }}" == "{advice}, or lower --threads"
}

test "the census reports the first bad line, whichever worker meets it" {
  expect count_text("1 1 1\n1 1 1\nbad\nbad\nbad\nbad\nbad\nbad\n", each(1..5), 9) fails Damage {
    place: :line(3),
    ..,
  }
}
