// The samples that one worker has spilled. Each worker has its own file, since writes to one file
// would take turns.
//
// In the file each group has a chain of extents, and each extent's header says where the previous
// one is. So a group's bookkeeping is the same size however often it's spilled.
import io
import ./packing { Group }

const header_bytes = 12

// A header and its samples. One of size 0 is the end of a chain.
pub type Extent { at: Int = 0, size: u32 = 0 }

pub type SampleSpill {
  // Each group's last extent, which may be unwritten until the next flush.
  pub readonly newest: List<Extent>,
  pub readonly written_bytes: Int = 0,
  write_bytes: Int,
  pending: List<u8> = [],
}
  claim every method { @written_bytes >= old @written_bytes }

// It gathers up to `write_bytes` for each write.
pub fn SampleSpill.new(groups: Size, write_bytes: Int) -> SampleSpill {
  SampleSpill { newest: List.filled(groups, Extent {}), write_bytes }
}

pub fn SampleSpill.add(edit self, group: Group, packed: [u8], file: io.File) fails io.Error {
  claim never uses files except [SampleSpill.flush]

  // The samples go after all the earlier ones, and the group's chain leads to them.
  claim if succeeds {
    @newest[group].at == old @written_bytes + old @pending.size
      and @newest[group].at + @newest[group].size == @written_bytes + @pending.size
      and @pending.ends_with(packed)
  }

  size = header_bytes + packed.size
  if @pending.size + size > @write_bytes { @flush(file) }
  if @pending.is_empty() { @pending.reserve_exact(@write_bytes) }
  at = @written_bytes + @pending.size
  previous = replace(edit @newest[group], Extent { at, size: u32(size) })
  @pending.put_le64(u64(previous.at))
  @pending.put_le32(previous.size)
  @pending.extend(packed)
}

pub fn SampleSpill.is_flushed(self) -> Bool { @pending.is_empty() }

pub fn SampleSpill.flush(edit self, file: io.File) fails io.Error {
  claim if succeeds {
    @is_flushed() and @written_bytes == old @written_bytes + old @pending.size
  }

  // Each write begins where the one before it ended, so nothing is written over.
  claim before io.File.write_at(_, at, bytes) { at == old @written_bytes and bytes == old @pending }
  claim io.File.write_at.calls.size <= 1

  if @pending.is_empty() { return }
  file.write_at(@written_bytes, @pending)
  @written_bytes += @pending.size
  @pending.clear()
}

// The part of a chain that hasn't been read back: `newest`, and those before it as far as `oldest`.
pub type Chain { newest: Extent = Extent {}, oldest: Int = 0 }

pub fn Chain.new() -> Chain { Chain {} }

pub fn Chain.extend_to(edit self, newest: Extent) { @newest = newest }

// Returns the chain, and leaves only what's added to it later.
pub fn Chain.cut(edit self) -> Chain {
  claim result == old self and @is_empty()

  replace(edit self, Chain { newest: @newest, oldest: @newest.at + @newest.size })
}

pub spec fn Chain.is_empty(self) -> Bool { @newest.size == 0 or @newest.at < @oldest }

pub inline fn Chain.each_portion(self, file: io.File, edit buffer: List<u8>, visit: fn([u8]))
    fails io.Error {
  var extent = @newest
  while extent.size > 0 and extent.at >= @oldest {
    size = Int(extent.size)
    buffer.grow_to(size, 0)
    if file.read_at(extent.at, edit buffer[..size]) < size { fail file.error(:changed) }
    visit(buffer[header_bytes..size])
    extent = Extent { at: Int(buffer.load_le64(0)), size: buffer.load_le32(8) }
  }
}
