import random
import system { FakeDisk }

with Fs, Disk, FileInfo, FileControl = FakeDisk.new()

fn sort_in_runs(trees: [Tree], run_size: Int) -> List<Tree> {
  var sorter = TreeSorter(run_size, io.open_to_write("spill")), sorted = List<Tree>()
  for group in trees.chunks(3) { sorter.add(group) }
  list = sorter.finish()
  expect list.count() == trees.size
  list.each(tree => sorted.push(tree))
  sorted
}

test "it sorts as a list does, however short the runs are" (trees: List<Tree>) {
  expect sort_in_runs(trees, each(1, 2, 5, 1000)) == trees.sorted()
}

test "runs that take several buffers, or several rounds of merging" {
  (count, run_size) = each((1000, 200), (fan_in, 1), (fan_in + 1, 1), (fan_in * fan_in + 1, 1))
  var rng = random.new(1)
  trees =
    List.filled_by(count, _ => Tree { row: rng.between(-9, 9), column: rng.below(999), height: 5 })
  expect sort_in_runs(trees, run_size) == trees.sorted()
}
