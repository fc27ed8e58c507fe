fn pack(samples: [u32]) -> List<u8> {
  var packed = List<u8>()
  packed.put_le32s(samples, sample => sample)
  packed
}

fn SamplePool.drain(edit self, group: Group) -> List<u32> {
  var packed = List<u8>()
  while @take_portion(group, edit packed) {}
  packed.load_le32s(sample => sample).sorted()
}

type FewGroups = u32 where it < 3

test "each group gets back just what was accepted" (additions: List<(FewGroups, List<u32>)>) {
  (blocks, block_samples) = (each(1, 2, 9), each(1, 4))
  var pool = SamplePool(3, u32(blocks), block_samples), given = List.filled(3, List<u32>())
  for (group, samples) in additions {
    var wanted = copy given
    wanted[group].extend(samples)
    fits = wanted.sum(held => held.size.ceil_div(block_samples)) <= blocks
    expect pool.add(group, pack(samples)) == fits
    if fits { given = wanted }
  }

  for group, samples in given { expect pool.drain(u32(group)) == samples.sorted() }
  expect pool.free.size == blocks
}

test "a finished group's blocks are reused" {
  samples = List.filled(8, u32(12))
  var pool = SamplePool(5, 2, 4)
  for group in 0..5 {
    expect pool.add(u32(group), pack(samples)) and pool.drain(u32(group)) == samples
  }
}

test "a dense group is taken in portions" {
  var pool = SamplePool(1, 40, 1024), packed = List<u8>(), sizes = List<Int>()
  expect pool.add(0, pack(List.filled(40 << 10, u32(7))))
  while pool.take_portion(0, edit packed) { sizes.push(packed.take().size) }
  expect sizes == [64 << 10, 64 << 10, 32 << 10]
}
