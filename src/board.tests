import system { FakeDisk }
import ./census { Census }
import ./fixtures { frame_of }
import ./grid { Grid, Tile }
import ./scan { Scan }

with Fs, Disk, FileInfo, FileControl = FakeDisk.new()

// Two tiles of one cell, which expect two points each and have an empty tile between them.
fn islands() -> Census {
  Census(Map.of([0, 2], column => (Tile { row: 0, column }, 2)))
}

fn new_board(batches: Int) -> State {
  State(
    islands().schedule(),
    SamplePool(2, 4, 4),
    RasterStore(2, 1, 999, io.open_to_write("rasters")),
    batches,
  )
}

fn State.deliver(edit self, text: Str) {
  Fs.files["scan"] = copy text.bytes
  file = io.open("scan")
  var batch = Batch(2, 4)
  batch.load(Scan(file), 0, text.size, frame_of(Grid { cell_mm: 1000, tile_side: 1 }), islands())
  @finish_binning(batch, io.open_to_write("samples"))
}

test "a complete tile is finished and freed before any more of the scan is read" {
  var board = new_board(2)
  expect board.take_job() == :bin(0)
  board.deliver("0 0 5\n2 0 5\n0 0 6")
  expect board.take_job() == :grid(0)
  board.finish_gridding(0, [601], 1)
  expect board.take_job() == :smooth(0) and board.take_layer(0, :canopy) == [601]
  board.finish_smoothing(0, [0, 601, 600], [601])
  expect board.take_job() == :search(0) and board.take_layer(0, :shortlist) == [0, 601, 600]
  expect not board.rasters.is_empty()
  board.finish_search(0)
  expect board.rasters.is_empty() and board.take_job() == :bin(1)
}

test "a worker waits while another's job may still release a tile" {
  var board = new_board(1)
  expect board.take_job() == :bin(0) and board.take_job() is none
}

test "a scan that has lost a point since it was counted stops the workers, and is refused" {
  var board = new_board(1)
  expect board.take_job() == :bin(0)
  board.deliver("0 0 5\n2 0 5")
  expect board.take_job() == :stop
  expect board.close() fails Damage { flaw: :changed, .. }
}

test "a scan that has gained a point since it was counted is refused" {
  var board = new_board(1)
  expect board.take_job() == :bin(0)
  expect board.deliver("0 0 5\n0 0 5\n0 0 5") fails Damage { flaw: :changed, .. }
}
