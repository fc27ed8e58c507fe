import system { FakeDisk }

with Fs, Disk, FileInfo, FileControl = FakeDisk.new()

const raster_cost = 4 * level_bytes + 2 * link_bytes

test "a window is the same whether its tiles are in memory or spilled" {
  var store = RasterStore(3, 2, each(0..=7) * raster_cost, io.open_to_write("spill"))
  store.put(0, :canopy, [1, 2, 3, 4])
  store.put(2, :smoothed_rim, [99, 99, 99, 99])
  store.merge_canopy(1, [5, 0, 7, 1])
  store.merge_canopy(2, [9, 10, 11, 12])
  store.merge_canopy(1, [4, 6, 0, 8])
  for tile in 0..3 { store.cut_rim(u32(tile), 1) }

  // Tile 0 is to the southwest of tile 1, and tile 2 is to its east.
  var window = Window(2, 1)
  store.surround([0, none, none, none, 1, 2, none, none, none], :canopy_rim, edit window)
  store.remove_canopy(1, edit window)
  expect window.row(-1) == [4, 0, 0, 0]
  expect window.row(0) == [0, 5, 6, 9]
  expect window.row(1) == [0, 7, 8, 11]
  expect window.row(2) == [0, 0, 0, 0]
  expect store.canopies == 2 and store.most_canopies == 3
}

test "a freed tile's memory and slots are reused, starting with the memory" {
  var store = RasterStore(4, 2, 2 * raster_cost, io.open_to_write("spill"))
  for first in [u32(0), 2] {
    for tile in [first, first + 1] {
      for layer in [Layer.canopy_rim, :smoothed_rim] { store.put(tile, layer, [7, 7, 7, 7]) }
    }

    expect store.entries[first][Int(Layer.smoothed_rim)] is :held(_, _) and not store.is_empty()
    store.release(first)
    store.release(first + 1)
    expect store.is_empty() and store.slots == 2
  }

  expect store.spilled_bytes == 32
}

type FewTiles = u32 where it < 4

test "layers of any size come back as they were put, in any order" (
  steps: List<(FewTiles, List<Level>)>,
) {
  var store = RasterStore(4, 4, each(0, 40, 100, 9999), io.open_to_write("spill"))
  var kept = Map<TileId, List<Level>>()
  for (tile, levels) in steps + steps {
    if kept.swap_remove(tile) is some(earlier) {
      expect store.remove(tile, :shortlist) == earlier
    } else {
      kept[tile] = copy levels.first_items(24)
      store.put(tile, :shortlist, kept[tile])
    }
  }

  expect store.is_empty() and store.arena.free_count == store.arena.next.size
}

test "a spill file that's been cut short gives an error, and not empty cells" {
  var store = RasterStore(1, 2, 0, io.open_to_write("spill"))
  store.put(0, :canopy, [1, 2, 3, 4])
  store.spill.resize(each(0, 7))
  expect store.remove(0, :canopy) fails io.Error { reason: :changed, .. }
}
