// Holds the packed samples of unfinished tiles in a fixed amount of memory. That's one arena of
// equal blocks, in which each group has a linked stack.
import ./packing { Group, sample_bytes }

// Samples leave the pool in portions of about this many, so one dense tile can't fill the memory.
const portion_samples = 16 << 10

type Block = u32

// Every block of a stack is full, except perhaps the top one.
type Stack { top: Block = 0, count: Size = 0 }

pub type SamplePool {
  block_samples: Int,
  arena: List<u8>,
  block_below: List<Block>,
  free: List<Block>,
  stacks: List<Stack>,
}

pub fn SamplePool.new(groups: Size, blocks: Block, block_samples: Int) -> SamplePool {
  require blocks > 0, block_samples > 0

  SamplePool {
    block_samples,
    arena: List.filled(blocks * block_samples * sample_bytes, 0),
    block_below: List.filled(blocks, 0),
    free: List.filled_by(blocks, index => u32(blocks - 1 - index)),
    stacks: List.filled(groups, Stack {}),
  }
}

// Returns false, and adds nothing, if there isn't room for all of the samples.
pub fn SamplePool.add(edit self, group: Group, packed: [u8]) -> Bool {
  require packed.size % sample_bytes == 0

  claim @count(group)
    == (old self).count(group) + if result { packed.size / sample_bytes } else { 0 }

  edit stack = @stacks[group]
  spare = stack.count.round_up(@block_samples) - stack.count + @free.size * @block_samples
  if packed.size > spare * sample_bytes { return false }

  var at = 0
  while at < packed.size {
    invariant at % sample_bytes == 0 and at <= packed.size

    used = stack.count % @block_samples
    if used == 0 {
      block = @free.pop() else panic("there's room")
      @block_below[block] = replace(edit stack.top, block)
    }

    size = min(packed.size - at, (@block_samples - used) * sample_bytes)
    to = (stack.top * @block_samples + used) * sample_bytes
    @arena[to..to + size].copy_from(packed[at..at + size])
    stack.count += size / sample_bytes
    at += size
  }

  true
}

// Moves a portion of the group's samples to the end of `packed`. Returns false if there were none
// left.
pub fn SamplePool.take_portion(edit self, group: Group, edit packed: List<u8>) -> Bool {
  claim result == ((old self).count(group) > 0)
  claim packed.size == old packed.size + ((old self).count(group) - @count(group)) * sample_bytes

  edit stack = @stacks[group]
  var taken = 0
  while stack.count > 0 and taken < portion_samples {
    used = (stack.count - 1) % @block_samples + 1
    from = stack.top * @block_samples * sample_bytes
    packed.extend(@arena[from..from + used * sample_bytes])
    @free.push(stack.top)
    stack.top = @block_below[stack.top]
    stack.count -= used
    taken += used
  }

  taken > 0
}

// How many of the group's samples are held.
pub spec fn SamplePool.count(self, group: Group) -> Int { @stacks.get(group)?.count else 0 }
