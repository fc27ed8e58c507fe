// Holds the samples of unfinished tiles in a fixed amount of memory, and spills what doesn't fit.
//
// The memory is one arena of equal blocks, in which each tile has a linked stack. In the spill file
// each tile has a chain of extents, and each extent's header says where the previous one is. So a
// tile's bookkeeping is the same size however many points it has, and however often it's spilled.
import io
import ./grid { Sample }
import ./schedule { TileId }

pub const sample_bytes = 4

// Samples leave the pool in portions of about this many, so one dense tile can't fill the memory.
const portion_samples = 16 << 10

const header_bytes = 12

type Block = u32

// A header and its samples in the spill file. One of size 0 is the end of a chain.
pub type Extent { at: Int = 0, size: u32 = 0 }

// Every block of a stack is full, except perhaps the top one.
type Stack { top: Block = 0, count: Size = 0, spilled: Extent = Extent {} }

pub type SamplePool {
  block_samples: Int,
  arena: List<u8>,
  block_below: List<Block>,
  free: List<Block>,
  stacks: List<Stack>,
  next_to_spill: TileId = 0,
  pub readonly spilled_bytes: Int = 0,

  // After a failed write some chains lead nowhere, and the other workers mustn't follow them.
  write_failure: io.Error? = none,
}

pub fn SamplePool.new(tiles: Size, blocks: Block, block_samples: Int) -> SamplePool {
  require blocks > 0, block_samples > 0

  SamplePool {
    block_samples,
    arena: List.filled(blocks * block_samples * sample_bytes, 0),
    block_below: List.filled(blocks, 0),
    free: List.filled_by(blocks, index => u32(blocks - 1 - index)),
    stacks: List.filled(tiles, Stack {}),
  }
}

pub inline fn store_sample(edit packed: [u8], index: Int, sample: Sample) {
  packed.store_le32(index * sample_bytes, (u32(sample.height) << 16) | u32(sample.cell))
}

pub inline fn each_sample(packed: [u8], visit: fn(Sample)) {
  for index in 0..packed.size / sample_bytes {
    word = packed.load_le32(index * sample_bytes)
    visit(Sample { cell: u16.wrap(word), height: u16(word >> 16) })
  }
}

pub fn SamplePool.add(edit self, tile: TileId, packed: [u8], spill: io.File) {
  var at = 0
  while at < packed.size {
    used = @stacks[tile].count % @block_samples
    if used == 0 { @push_block(tile, spill) }

    size = min(packed.size - at, (@block_samples - used) * sample_bytes)
    to = (@stacks[tile].top * @block_samples + used) * sample_bytes
    @arena[to..to + size].copy_from(packed[at..at + size])
    @stacks[tile].count += size / sample_bytes
    at += size
  }
}

// Moves a portion of the tile's samples from memory to the end of `packed`. Returns false if there
// were none left.
pub fn SamplePool.take_portion(edit self, tile: TileId, edit packed: List<u8>) -> Bool {
  edit stack = @stacks[tile]
  var taken = 0
  while stack.count > 0 and taken < portion_samples {
    used = (stack.count - 1) % @block_samples + 1
    from = stack.top * @block_samples * sample_bytes
    packed.extend(@arena[from..from + used * sample_bytes])
    @free.push(stack.top)
    stack.top = @block_below[stack.top]
    stack.count -= used
    taken += used
  }

  taken > 0
}

// Returns the start of the tile's chain, which can't grow once the tile has nothing in memory.
pub fn SamplePool.spilled(self, tile: TileId) -> Extent {
  if @write_failure is some(failure) { fail failure }
  stack = @stacks[tile]
  if stack.count > 0 {
    panic("a tile's chain is only read after its samples have been taken")
  }

  stack.spilled
}

// Passes each portion in a chain to `visit`. It doesn't need the pool, so it can run with no lock.
pub fn Extent.each_portion(self, spill: io.File, visit: fn([u8])) {
  var extent = self, buffer = List<u8>()
  while extent.size > 0 {
    size = Int(extent.size)
    buffer.grow_to(size, 0)
    if spill.read_at(extent.at, edit buffer[..size]) < size { fail spill.error(:changed) }
    visit(buffer[header_bytes..size])
    extent = Extent { at: Int(buffer.load_le64(0)), size: buffer.load_le32(8) }
  }
}

fn SamplePool.push_block(edit self, tile: TileId, spill: io.File) {
  if @free.is_empty() { @make_room(spill) }
  block = @free.pop() else panic("spilling frees at least one block")
  @block_below[block] = @stacks[tile].top
  @stacks[tile].top = block
}

// Spills tiles in rotation until a quarter of the blocks are free. The next in turn has been
// collecting for the longest, so the extents are as long as they can be.
fn SamplePool.make_room(edit self, spill: io.File) {
  var pending = List<u8>()
  while @free.size * 4 < @block_below.size {
    tile = @next_to_spill
    while @stacks[tile].count > 0 {
      @add_extent(tile, edit pending)
      if pending.size >= portion_samples * sample_bytes { @flush(edit pending, spill) }
    }

    @next_to_spill = u32((tile + 1) % @stacks.size)
  }

  @flush(edit pending, spill)
}

fn SamplePool.add_extent(edit self, tile: TileId, edit pending: List<u8>) {
  start = pending.size
  previous = @stacks[tile].spilled
  pending.put_le64(u64(previous.at))
  pending.put_le32(previous.size)
  _ = @take_portion(tile, edit pending)
  @stacks[tile].spilled = Extent { at: @spilled_bytes + start, size: u32(pending.size - start) }
}

fn SamplePool.flush(edit self, edit pending: List<u8>, spill: io.File) {
  spill.write_at(@spilled_bytes, pending) catch failure {
    @write_failure = failure
    fail failure
  }

  @spilled_bytes += pending.size
  pending.clear()
}
