import system { FakeDisk }

with Fs, Disk, FileInfo, FileControl = FakeDisk.new()

fn pack(samples: [Sample]) -> List<u8> {
  var packed = List.filled(samples.size * sample_bytes, u8(0))
  for index, sample in samples { store_sample(edit packed, index, sample) }
  packed
}

fn in_order(samples: [Sample]) -> List<Sample> {
  samples.sorted_by(sample => (sample.cell, sample.height))
}

fn SamplePool.drain(edit self, tile: TileId, spill: io.File) -> List<Sample> {
  var packed = List<u8>(), samples = List<Sample>()
  while @take_portion(tile, edit packed) {}
  @spilled(tile).each_portion(spill, portion => packed.extend(portion))
  each_sample(packed, sample => samples.push(sample))
  in_order(samples)
}

type FewTiles = u32 where it < 3

test "each tile gets back just what it was given" (additions: List<(FewTiles, List<Sample>)>) {
  spill = io.open_to_write("spill")
  blocks: u32 = each(1, 2, 9)
  var pool = SamplePool(3, blocks, each(1, 4)), given = List.filled(3, List<Sample>())
  for (tile, samples) in additions {
    pool.add(tile, pack(samples), spill)
    given[tile].extend(samples)
  }

  for tile, samples in given { expect pool.drain(u32(tile), spill) == in_order(samples) }
  expect pool.free.size == blocks
}

test "a finished tile's blocks are reused before anything is spilled" {
  spill = io.open_to_write("spill")
  samples = List.filled(8, Sample { cell: 1, height: 2 })
  var pool = SamplePool(5, 2, 4)
  for tile in 0..5 {
    pool.add(u32(tile), pack(samples), spill)
    expect pool.drain(u32(tile), spill) == samples
  }

  expect spill.size() == 0
}

test "a dense tile is spilled and read back in portions" {
  spill = io.open_to_write("spill")
  samples = List.filled_by(50_000, index => Sample { cell: u16(index), height: 7 })
  var pool = SamplePool(1, 40, 1024)
  pool.add(0, pack(samples), spill)
  expect pool.drain(0, spill) == samples

  var sizes = List<Int>()
  pool.spilled(0).each_portion(spill, portion => sizes.push(portion.size))
  expect sizes == [32 << 10, 64 << 10, 64 << 10]
}

test "no chain is handed out after a spill has failed" {
  spill = io.open_to_write("spill")
  packed = pack([Sample { cell: 1, height: 2 }])
  var pool = SamplePool(2, 1, 1)
  pool.add(0, packed, spill)
  Fs.free_bytes = 0
  expect pool.add(1, packed, spill) fails io.Error { reason: :full, .. }
  expect pool.spilled(0) fails io.Error { reason: :full, .. }
}
