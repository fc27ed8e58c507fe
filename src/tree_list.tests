import random
import system { FakeDisk }
import ./grid { Tile }

with Fs, Disk, FileInfo, FileControl = FakeDisk.new()

fn in_order(trees: [Tree]) -> List<Tree> { trees.sorted_by(tree => (tree.row, tree.column)) }

// The tiles are added in the order in which `trees` first mentions them.
fn list_by_tile(trees: [Tree], side: TileSide, capacity: Int) -> List<Tree> {
  groups = trees.group_by(tree => Tile {
    row: tree.row.floor_div(side),
    column: tree.column.floor_div(side),
  })

  tiles = Census(Map.of(groups.keys(), tile => (tile, 1)))
  var list = TreeList(groups.size, capacity, io.open_to_write("spill")), listed = List<Tree>()
  for tile, group in groups {
    list.add(tiles.id_of(tile) else panic("it was counted"), in_order(group).map(tree => Sample {
      cell: u16(tree.row.floor_mod(side) * side + tree.column.floor_mod(side)),
      height: tree.height,
    }))
  }

  expect list.count() == trees.size
  list.each(tiles, side, tree => listed.push(tree))
  listed
}

test "a TreeList gives trees as sorting would, however few of them fit in memory" (
  trees: List<Tree>,
) {
  expect list_by_tile(trees, each(1, 256), each(1, 2, 5, 1000)) == in_order(trees)
}

test "trees stay in order in bands of several tiles that take several reads" {
  var rng = random.new(1)
  trees =
    List.filled_by(1000, _ => Tree { row: rng.between(-9, 9), column: rng.below(99), height: 5 })
  expect list_by_tile(trees, each(4, 16), each(1, 64, 200, 999, 1000)) == in_order(trees)
}

test "a spill file that's been cut short gives an error, and not a shorter list" {
  tiles = Census(Map.of_pairs([(Tile { row: 0, column: 0 }, 1)]))
  var list = TreeList(1, 2, io.open_to_write("spill"))
  list.add(0, List.filled_by(5, cell => Sample { cell: u16(cell), height: 900 }))
  list.spill.resize(each(0, list.spilled_bytes - 1))
  expect list.each(tiles, 4, _ => {}) fails io.Error { reason: :changed, .. }
}
