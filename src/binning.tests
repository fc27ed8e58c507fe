import io
import system { FakeDisk }
import ./fixtures { frame_of }
import ./grid { Grid, Tile }

with Fs, Disk, FileInfo, FileControl = FakeDisk.new()

// Returns the heights in each bin, for three tiles in a row that are each a meter wide.
fn Batch.load_text(edit self, text: Str) -> List<(TileId, List<u16>)> {
  Fs.files["scan"] = copy text.bytes
  file = io.open("scan")
  tiles = Census(Map.of([0, 1, 2], column => (Tile { row: 0, column }, 9)))
  @load(Scan(file), 0, text.size, frame_of(Grid { cell_mm: 500, tile_side: 2 }), tiles)
  @bins.map(bin => {
    var heights = List<u16>()
    sample_pool.each_sample(@samples(bin), sample => heights.push(sample.height))
    (bin.tile, heights)
  })
}

test "a batch has a bin for each tile that it touches, and nothing from the batch before" {
  var batch = Batch(3, 4)
  expect batch.load_text("2 0 1\n0 0 2\n2.9 0 3\n0 0 4") == [(0, [200, 400]), (2, [100, 300])]
  expect batch.load_text("1 0 5") == [(1, [500])]
  expect batch.load_text("# nothing") == []
}

test "a point in a tile that the first pass found empty is refused" {
  var batch = Batch(3, 4)
  expect batch.load_text(each("3 0 1", "0 1 1")) fails Damage { flaw: :changed, .. }
}
