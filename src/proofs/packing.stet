part of packing

proof fn fields_do_not_overlap(packing: Packing, tile: TileId, cell: u16, level: Level) {
  require cell < 1 << packing.cell_bits

  spec word = (u32(level) <<% packing.place_bits) | u32(cell) | packing.first_cell(tile)
  claim word & packing.place_mask() == packing.first_cell(tile) + cell by bits
}

proof fn first_cell_is_a_multiple(packing: Packing, tile: TileId) {
  claim packing.first_cell(tile)
    == (tile & (packing.tiles_per_group() - 1)) << packing.cell_bits by bits
}
