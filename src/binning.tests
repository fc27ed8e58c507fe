import ./fixtures { block_of, frame_of }
import ./grid { Grid, Point, Tile }

// Four tiles of one cell in a row, in two groups. The last two are outside the frame.
fn row_of_tiles() -> Census {
  Census(Map.of([0, 1, 2, 3], column => (Tile { row: 0, column }, 999)), 500)
}

fn directory_of(tiles: read Census) -> Directory {
  Directory(tiles, frame_of(Grid { cell_mm: 1000, tile_side: 1 }), Packing(1, 500, 2))
}

// Each point is its tile and its height. Returns the tiles and heights in each bin that's unloaded.
fn Batch.load(edit self, directory: Directory, points: [(Int, Int)]) -> List<List<(Int, Int)>> {
  found = block_of(points.map(((tile, height)) => some(Point {
    x: 1000 * tile,
    y: 0,
    height: u16(height),
  })))

  var unloaded = List<(Group, List<u8>)>()
  @add(found, directory, (group, packed) => unloaded.push((group, copy packed)))
  @unload_bins((group, packed) => unloaded.push((group, copy packed)))
  unloaded.map(
    ((group, packed)) => packed.load_le32s(word => (2 * Int(group) + word % 2, Int(word) / 2 - 1))
  )
}

fn Batch.take_counts(edit self, directory: Directory) -> List<u32> {
  var counts = List<u32>()
  @report_counts(directory, reported => counts.extend(reported))
  counts
}

test "a batch has a bin for each group that it touches, and nothing from the batch before" {
  tiles = row_of_tiles()
  directory = directory_of(tiles)
  var batch = Batch(directory, 2, 1)
  expect batch.load(directory, [(2, 100), (0, 200), (1, 300), (0, 400)])
    == [[(0, 200), (1, 300)], [(0, 400)], [(2, 100)]]
  expect batch.take_counts(directory) == [2, 1, 1, 0] and batch.take_canopies() == []
  expect batch.load(directory, [(3, 500)]) == [[(3, 500)]]
    and batch.take_counts(directory) == [0, 0, 0, 1]
  expect batch.load(directory, []) == []
}

test "long runs go straight into rasters, while there's room for them" {
  tiles = row_of_tiles()
  directory = directory_of(tiles)
  var batch = Batch(directory, 99, 1)
  length = each(32, 63, 64, 65, 128)
  (first, second) = (List.filled_by(length, height => (1, height)), List.filled(3, (0, 7)))
  expect batch.load(directory, first + second + [(3, 9)] + first) == [second, [(3, 9)]]
  expect batch.take_counts(directory) == [3, u32(2 * length), 0, 1]
  expect batch.take_canopies() == [(1, [u16(length)])]
  expect batch.take_canopy_points() == 2 * length and batch.take_canopy_points() == 0
}

test "a point in a tile that the census found empty, or above the tallest, is refused" {
  tiles = row_of_tiles()
  directory = directory_of(tiles)
  var batch = Batch(directory, 2, 1)
  points = List.filled(each(1, 40), each((-1, 100), (4, 100), (0, 501)))
  expect batch.load(directory, points) fails Damage { flaw: :changed, .. }
}
