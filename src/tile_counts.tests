test "TileCounts agrees with a Map" (additions: List<(Tile, u8)>, other: Tile) {
  var fast = TileCounts(), plain = Map<Tile, Int>()
  for (tile, count) in additions + additions {
    fast.add(tile, count)
    plain.get_or_insert(tile, 0) += count
  }

  expect fast.tiles() == plain.keys() and fast.counts == plain.values()
  expect fast.position(other).map(position => Int(position)) == plain.position(other)
}

test "every tile is found again after the table has grown" {
  tiles = List.filled_by(3000, index => Tile { row: index % 7 - 3, column: index * index })
  var counts = TileCounts()
  for tile in tiles { counts.add(tile, 1) }
  for position, tile in tiles { expect counts.position(tile) == u32(position) }
}
