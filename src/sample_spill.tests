import system { FakeDisk }

with Fs, Disk, FileInfo, FileControl = FakeDisk.new()

// Returns the portions in the order in which they were added.
fn Chain.drain(edit self, file: io.File) -> List<List<u8>> {
  var portions = List<List<u8>>(), buffer = List<u8>()
  @cut().each_portion(file, edit buffer, portion => portions.push(portion))
  portions.reversed()
}

type FewGroups = u32 where it < 3

type Step = add(FewGroups, List<u8>) | drain(FewGroups)

test "each group gets back, once, just what it was given" (steps: List<Step>) {
  file = io.open_to_write("spill")
  var spill = SampleSpill(3, each(1, 99))
  var chains = [Chain(); 3]
  var given = List.filled(3, List<List<u8>>())
  for step in steps + [:drain(0), :drain(1), :drain(2)] {
    match step {
      :add(group, packed) => {
        spill.add(group, packed, file)
        given[group].push(packed)
      }
      :drain(group) => {
        spill.flush(file)
        chains[group].extend_to(spill.newest[group])
        expect chains[group].drain(file) == given[group].take()
      }
    }
  }
}

test "a dense group is written and read back in portions" {
  file = io.open_to_write("spill")
  portions = List.filled_by(40, number => List.filled(16 << 10, u8(number)))
  var spill = SampleSpill(1, 256 << 10), chain = Chain()
  for portion in portions {
    spill.add(0, portion, file)
    expect spill.pending.size <= 256 << 10
  }

  spill.flush(file)
  chain.extend_to(spill.newest[0])
  expect chain.drain(file) == portions
}

test "a spill file that's been cut short gives an error, and not fewer samples" {
  file = io.open_to_write("spill")
  var spill = SampleSpill(1, 99), chain = Chain()
  spill.add(0, [1, 2, 3, 4], file)
  spill.flush(file)
  chain.extend_to(spill.newest[0])
  file.resize(each(0, spill.written_bytes - 1))
  expect chain.drain(file) fails io.Error { reason: :changed, .. }
}
