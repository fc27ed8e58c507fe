import system { FakeDisk }
import ./census { Census }
import ./grid { Tile }

with Fs, Disk, FileInfo, FileControl = FakeDisk.new()

// Two tiles of one cell in one group, which expect two points each and have an empty tile between
// them.
fn new_board(batches: Int) -> State {
  State(
    Census(Map.of([0, 2], column => (Tile { row: 0, column }, 2))).schedule(),
    Packing(1, 600, 2),
    SamplePool(1, 4, 4),
    RasterStore(2, 1, 999, io.open_to_write("rasters")),
    batches,
    workers: 1,
  )
}

// Finishes the earliest batch that's out.
fn State.deliver(edit self, counts: [u32]) {
  batches = @in_progress.filter_map(job => if job is :bin(batch) { some(batch) } else { none })
  @finish_binning(batches.min() else panic("a batch is out"), 0, counts, SampleSpill(1, 99))
}

// Does the group's job as a worker would, and returns the samples that were in the pool.
fn State.grid(edit self, group: Group) -> ignorable List<u8> {
  var packed = List<u8>()
  while @take_portion(group, edit packed) {}
  _ = @take_chains(group)
  @finish_gridding(group, 1)
  packed
}

test "a complete tile is finished and freed before any more of the scan is read" {
  var board = new_board(2)
  expect board.take_job() == :bin(0)
  board.merge_canopy(0, [601])
  board.deliver([2, 1])
  expect board.take_job() == :grid(0) and board.groups[0].taken == [0]
  board.grid(0)
  expect board.take_job() == :smooth(0)
  var window = Window(1, 1)
  board.start_smoothing(0, edit window)
  expect window.row(0) == [0, 601, 0]
  board.finish_smoothing(0, [0, 601, 600], [601])
  expect board.take_job() == :search(0)
    and board.start_search(0, edit window) == ([0, 601, 600], [601])
  expect not board.rasters.is_empty()
  board.finish_search(0)
  expect board.rasters.is_empty() and board.take_job() == :bin(1)
}

test "a tile that's sealed during its group's job waits for the next one" {
  var board = new_board(2)
  expect board.take_job() == :bin(0) and board.take_job() == :bin(1)
  board.deliver([2, 0])
  expect board.take_job() == :grid(0) and board.groups[0].taken == [0]
  board.merge_canopy(0, [601])
  board.deliver([0, 2])
  expect board.take_job() is none
  board.grid(0)
  expect board.take_job() == :smooth(0)
    and board.take_job() == :grid(0)
    and board.groups[0].taken == [1]
}

test "samples that come after a job has emptied the pool are kept for their tile's own job" {
  var board = new_board(2), packed = List<u8>()
  expect board.take_job() == :bin(0) and board.take_job() == :bin(1)
  board.merge_canopy(0, [601])
  board.deliver([2, 0])
  expect board.take_job() == :grid(0) and not board.take_portion(0, edit packed)
  _ = board.take_chains(0)

  expect board.hold(0, [3, 0, 0, 0, 5, 0, 0, 0])
  board.deliver([0, 2])
  board.finish_gridding(0, 1)
  expect board.schedule.stages == [:smoothing, :gridding]
  expect board.take_job() == :smooth(0) and board.take_job() == :grid(0)
  board.merge_canopy(1, [2])
  expect board.grid(0) == [3, 0, 0, 0, 5, 0, 0, 0]
}

test "a raster for a tile that's already gridded means that the scan has changed" {
  var board = new_board(1)
  expect board.take_job() == :bin(0)
  board.merge_canopy(0, [601])
  board.deliver([2, 0])
  expect board.take_job() == :grid(0) and board.groups[0].taken == [0]
  board.grid(0)
  expect board.merge_canopy(0, [7]) fails Damage { flaw: :changed, .. }
}

test "a worker waits while another's job may still release a tile" {
  var board = new_board(1)
  expect board.take_job() == :bin(0) and board.take_job() is none
}

test "a scan that has lost a point since it was counted stops the workers, and is refused" {
  var board = new_board(1)
  expect board.take_job() == :bin(0)
  board.deliver([1, 1])
  expect board.take_job() == :stop
  expect board.close() fails Damage { flaw: :changed, .. }
}

test "a scan that has gained a point since it was counted is refused" {
  var board = new_board(1)
  expect board.take_job() == :bin(0)
  expect board.deliver([3, 0]) fails Damage { flaw: :changed, .. }
}
