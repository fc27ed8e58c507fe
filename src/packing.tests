test "a packed sample raises just its own cell, whatever the size of its group" (
  tile: TileId,
  cell: u16,
  tallest: Height,
) {
  side = each(1, 16, 256)
  packing = Packing(side, tallest, each(1, 1000, max_group_cells))
  sample = Sample { cell: u16(Int(cell) % (side * side)), height: each(0, tallest) }
  var levels = List.filled(packing.tiles_per_group() * side * side, raster.empty)
  packing.keep_highest(edit levels, [packing.pack(sample) | packing.first_cell(tile)])
  expect packing.tile_at(packing.group_of(tile), packing.first_cell(tile)) == tile
  in_group = tile - packing.group_of(tile) * packing.tiles_per_group()
  expect levels[in_group * side * side + sample.cell] == raster.level_of(sample.height)
}

// Up to 81.90 m, eight of the largest tiles share a bin.
expect [0, 8190, 8191, 60_000].map(cm => Packing(256, u16(cm), max_group_cells).tiles_per_group())
  == [8, 8, 4, 1]
