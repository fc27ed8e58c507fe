// How the second pass packs a point into 32 bits.
//
// Binning a shuffled scan is only quick if all the bins fit in the processor's cache, so tiles with
// consecutive ids share a bin as one group. A packed sample has its place among the group's cells
// in the low bits, and its level above them. The lower the forest, the larger a group can be.
import ./grid { Height, Sample, TileSide }
import ./raster { Level }
import ./schedule { TileId }

pub const sample_bytes = 4

// A group's cells have to fit in the cache too.
pub const max_group_cells = 1 << 19

pub type Group = u32

type Bits = Int where 0 <= it <= 19

pub type Packing { pub readonly cell_bits: Bits, pub readonly place_bits: Bits }
  where cell_bits <= place_bits

// A group has at most `max_cells`, unless one tile has more.
pub fn Packing.new(side: TileSide, tallest: Height, max_cells: Int) -> Packing {
  require 0 < max_cells <= max_group_cells

  cell_bits = (side * side).trailing_zeros()
  room = min(32 - raster.level_of(tallest).bit_width(), max_cells.bit_width() - 1)
  Packing { cell_bits, place_bits: max(room, cell_bits) }
}

pub fn Packing.tiles_per_group(self) -> Size { 1 << (@place_bits - @cell_bits) }

pub fn Packing.group_count(self, tiles: Size) -> Size { tiles.ceil_div(@tiles_per_group()) }

pub inline fn Packing.group_of(self, tile: TileId) -> Group { tile >> (@place_bits - @cell_bits) }

// Packs a sample as if its tile were the first of its group.
pub fn Packing.pack(self, sample: Sample) -> u32 {
  (u32(raster.level_of(sample.height)) << @place_bits) | u32(sample.cell)
}

// Returns the place of the tile's first cell in its group, which is added to its packed samples.
pub fn Packing.first_cell(self, tile: TileId) -> u32 { (tile <<% @cell_bits) & @place_mask() }

pub fn Packing.tile_at(self, group: Group, place: u32) -> TileId {
  (group << (@place_bits - @cell_bits)) | (place >> @cell_bits)
}

// Raises each cell to the level of the highest sample that fell in it.
pub simd fn Packing.keep_highest(self, edit levels: [Level], samples: [u32]) {
  @raise_each(edit levels, samples.size, index => samples[index])
}

// The same, for samples that are stored as bytes.
pub simd fn Packing.keep_highest_stored(self, edit levels: [Level], packed: [u8]) {
  @raise_each(
    edit levels,
    packed.size / sample_bytes,
    index => packed.load_le32(index * sample_bytes),
  )
}

inline fn Packing.raise_each(self, edit levels: [Level], count: Size, sample: fn(Int) -> u32) {
  // Unrolling it saves a fifth of the time.
  for row in 0..count / 8 {
    for k in 0..8 { @raise(edit levels, sample(8 * row + k)) }
  }

  for index in count.round_down(8)..count { @raise(edit levels, sample(index)) }
}

inline fn Packing.raise(self, edit levels: [Level], sample: u32) {
  edit level = levels[sample & @place_mask()]
  level = max(level, u16.wrap(sample >> @place_bits))
}

inline fn Packing.place_mask(self) -> u32 { (u32(1) << @place_bits) - 1 }
