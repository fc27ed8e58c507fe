import system { FakeDisk }

with Fs, Disk, FileInfo, FileControl = FakeDisk.new()

test "a window is the same whether its tiles are in memory or spilled" {
  var store = RasterStore(3, 2, u32(each(0..=4)), io.open_to_write("spill"))
  store.put(0, :canopy, [1, 2, 3, 4])
  store.put(1, :smoothed, [99, 99, 99, 99])
  store.put(1, :canopy, [5, 6, 7, 8])
  store.put(2, :canopy, [9, 10, 11, 12])

  // Tile 0 is to the southwest of tile 1, and tile 2 is to its east.
  window = store.window([0, none, none, none, 1, 2, none, none, none], :canopy, 1)
  expect window.row(-1) == [4, 0, 0, 0]
  expect window.row(0) == [0, 5, 6, 9]
  expect window.row(1) == [0, 7, 8, 11]
  expect window.row(2) == [0, 0, 0, 0]
}

test "a freed tile's slots are reused, starting with those in memory" {
  var store = RasterStore(3, 1, 2, io.open_to_write("spill"))
  for tile in [u32(0), 1] {
    for layer in Layer.all { store.put(tile, layer, [7]) }
  }

  store.release(0)
  store.release(1)
  expect store.is_empty() and store.spilled_bytes == 4

  for layer in Layer.all { store.put(2, layer, [7]) }
  expect store.most_held == 4 and store.spilled_bytes == 4
}
