// Puts the trees in one order, whatever order their tiles were finished in. A large estate's list
// may not fit in memory either, so this is an external merge sort.
import io
import ./peaks { Tree }

const record_bytes = 18

// How many runs are merged at once.
const fan_in = 64

// The spill file is a row of records. It has sorted runs of `run_size` trees, and a shorter last
// one.
pub type TreeSorter { run_size: Int, in_memory: List<Tree> = [], spill: io.File, spilled: Int = 0 }

pub fn TreeSorter.new(run_size: Int, take spill: io.File) -> TreeSorter {
  require run_size > 0

  TreeSorter { run_size, spill }
}

pub fn TreeSorter.add(edit self, trees: [Tree]) fails io.Error {
  for tree in trees {
    if @in_memory.size == @run_size { @spill_run() }
    @in_memory.push(tree)
  }
}

// Does all of the sorting except for the last merge, which happens as the list is read.
pub fn TreeSorter.finish(take self) -> TreeList {
  if @spilled == 0 {
    @in_memory.sort()
    return TreeList { sorter: self, runs: none }
  }

  @spill_run()
  @in_memory = []
  var runs = Runs { start: 0, end: @spilled, size: @run_size }
  while runs.size * fan_in < @spilled { runs = @lengthen(runs) }
  TreeList { sorter: self, runs }
}

// It has no runs if all of the trees fit in memory.
pub type TreeList { sorter: TreeSorter, runs: Runs? }

pub fn TreeList.count(self) -> Int { @sorter.spilled + @sorter.in_memory.size }

pub fn TreeList.each<E>(self, visit: fn(Tree) fails E | io.Error) fails E | io.Error {
  if @runs is some(runs) {
    @sorter.merge(runs, visit)
  } else {
    for tree in @sorter.in_memory { visit(tree) }
  }
}

fn TreeSorter.spill_run(edit self) {
  @in_memory.sort()
  var writer = Writer { position: @spilled, capacity: @buffer_size() }
  for tree in @in_memory { writer.add(tree, @spill) }
  writer.flush(@spill)
  @spilled += @in_memory.size
  @in_memory.clear()
}

// A merge's buffers together hold about as many trees as one run.
fn TreeSorter.buffer_size(self) -> Int { @run_size.ceil_div(fan_in) }

// The records `start..end`, which are sorted in groups of `size`.
data Runs { start: Int, end: Int, size: Int }

// Merges the runs into longer ones, in whichever half of the file they aren't in.
fn TreeSorter.lengthen(self, runs: Runs) -> Runs {
  target = if runs.start == 0 { @spilled } else { 0 }
  longer = runs.size * fan_in
  var writer = Writer { position: target, capacity: @buffer_size() }
  for start in runs.start..runs.end by longer {
    group = Runs { start, end: min(start + longer, runs.end), size: runs.size }
    @merge(group, tree => writer.add(tree, @spill))
  }

  writer.flush(@spill)
  Runs { start: target, end: target + @spilled, size: longer }
}

fn TreeSorter.merge<E>(self, runs: Runs, visit: fn(Tree) fails E | io.Error) fails E | io.Error {
  var readers = List<Reader>(), fronts = Heap<(Tree, Int)>()
  for position in runs.start..runs.end by runs.size {
    var reader = Reader {
      position,
      end: min(position + runs.size, runs.end),
      capacity: @buffer_size(),
    }

    if reader.next(@spill) is some(tree) { fronts.push((tree, readers.size), comes_first) }
    readers.push(reader)
  }

  while fronts.peek() is some((tree, run)) {
    visit(tree)
    if readers[run].next(@spill) is some(next) {
      fronts.replace_first((next, run), comes_first)
    } else {
      fronts.pop(comes_first)
    }
  }
}

fn comes_first(first: (Tree, Int), second: (Tree, Int)) -> Bool { first.0 < second.0 }

// Positions and capacities count records.
type Writer { position: Int, capacity: Int, buffer: List<u8> = [] }

fn Writer.add(edit self, tree: Tree, spill: io.File) {
  @buffer.put_le_i64(tree.row)
  @buffer.put_le_i64(tree.column)
  @buffer.put_le16(tree.height)
  if @buffer.size == @capacity * record_bytes { @flush(spill) }
}

fn Writer.flush(edit self, spill: io.File) {
  spill.write_at(@position * record_bytes, @buffer)
  @position += @buffer.size / record_bytes
  @buffer.clear()
}

type Reader { position: Int, end: Int, capacity: Int, buffer: List<u8> = [], used: Int = 0 }

fn Reader.next(edit self, spill: io.File) -> Tree? {
  if @position == @end { return none }
  if @used == @buffer.size {
    size = min(@capacity, @end - @position) * record_bytes
    @buffer = spill.read_exact(@position * record_bytes, size) else fail spill.error(:changed)
    @used = 0
  }

  record = @buffer[@used..@used + record_bytes]
  @used += record_bytes
  @position += 1
  Tree {
    row: Int.wrap(record.load_le64(0)),
    column: Int.wrap(record.load_le64(8)),
    height: record.load_le16(16),
  }
}
