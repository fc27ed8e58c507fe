// How the last pass packs a point into 32 bits.
//
// Binning a shuffled scan is only quick if all the bins fit in the processor's cache, so tiles with
// consecutive ids share a bin as one group. A packed sample has its place among the group's cells
// in the low bits, and its level above them. The lower the forest, the larger a group can be.
part proofs/packing

import ./grid { Height, Sample, TileSide }
import ./raster { Level }
import ./schedule { TileId }

pub const sample_bytes = 4

// A group's cells have to fit in the cache too.
pub const max_group_cells = 1 << 19

pub type Group = u32

type Bits = Int where 0 <= it <= 19

pub type Packing { pub readonly cell_bits: Bits, pub readonly place_bits: Bits }
  where cell_bits <= place_bits

// A group has at most `max_cells`, unless one tile has more.
pub fn Packing.new(side: TileSide, tallest: Height, max_cells: Int) -> Packing {
  require 0 < max_cells <= max_group_cells

  claim result.suits(side, tallest)
  claim 1 << result.place_bits <= max(max_cells, side * side)

  cell_bits = (side * side).trailing_zeros()
  room = min(32 - raster.level_of(tallest).bit_width(), max_cells.bit_width() - 1)
  Packing { cell_bits, place_bits: max(room, cell_bits) }
}

pub fn Packing.tiles_per_group(self) -> Size { 1 << (@place_bits - @cell_bits) }

pub fn Packing.group_count(self, tiles: Size) -> Size { tiles.ceil_div(@tiles_per_group()) }

pub inline fn Packing.group_of(self, tile: TileId) -> Group {
  claim result == tile / @tiles_per_group()

  tile >> (@place_bits - @cell_bits)
}

// Packs a sample as if its tile were the first of its group.
pub fn Packing.pack(self, sample: Sample) -> u32 {
  (u32(raster.level_of(sample.height)) << @place_bits) | u32(sample.cell)
}

// Returns the place of the tile's first cell in its group, which is added to its packed samples.
pub fn Packing.first_cell(self, tile: TileId) -> u32 { (tile <<% @cell_bits) & @place_mask() }

pub fn Packing.tile_at(self, group: Group, place: u32) -> TileId {
  (group << (@place_bits - @cell_bits)) | (place >> @cell_bits)
}

// Raises each cell to the level of the highest sample that fell in it.
pub simd fn Packing.keep_highest(self, edit levels: [Level], samples: [u32]) {
  claim @is_raised(old levels, levels, samples)

  @raise_each(edit levels, samples.size, index => samples[index], proof_only(samples))
}

// The same, for samples that are stored as bytes.
pub simd fn Packing.keep_highest_stored(self, edit levels: [Level], packed: [u8]) {
  claim @is_raised(old levels, levels, words_in(packed))

  @raise_each(
    edit levels,
    packed.size / sample_bytes,
    index => packed.load_le32(index * sample_bytes),
    proof_only(words_in(packed)),
  )
}

// `all` lists what `sample` returns, for the proof.
inline fn Packing.raise_each(
  self,
  edit levels: [Level],
  count: Size,
  sample: fn(Int) -> u32,
  all: ProofOnly<List<u32>>,
) {
  proved require all.size == count and every index in 0..count { sample(index) == all[index] }

  // Unrolling it saves a fifth of the time.
  for row in 0..count / 8 {
    invariant @is_raised_by_first(old levels, levels, all, 8 * row)

    for k in 0..8 {
      invariant @is_raised_by_first(old levels, levels, all, 8 * row + k)

      @raise(edit levels, sample(8 * row + k))
    }
  }

  for index in count.round_down(8)..count {
    invariant @is_raised_by_first(old levels, levels, all, index)

    @raise(edit levels, sample(index))
  }
}

inline fn Packing.raise(self, edit levels: [Level], sample: u32) {
  spec place = @place_in(sample)
  claim place < levels.size
  claim levels == (old levels).with_item_at(place, max(old levels[place], @level_in(sample)))

  edit level = levels[sample & @place_mask()]
  level = max(level, u16.wrap(sample >> @place_bits))
}

inline fn Packing.place_mask(self) -> u32 { (u32(1) << @place_bits) - 1 }

// A sample that's binned for a tile comes back in the same tile and cell, with the same level.
pub proof fn a_sample_comes_back(
  packing: Packing,
  side: TileSide,
  tallest: Height,
  tile: TileId,
  sample: Sample,
) {
  require packing.suits(side, tallest), sample.cell < side * side, sample.height <= tallest

  spec word = packing.pack(sample) | packing.first_cell(tile)
  spec place = packing.place_in(word)
  claim packing.level_in(word) == sample.height + 1
  claim packing.group_of(tile) * packing.tiles_per_group() + place / (side * side) == tile
  claim place % (side * side) == sample.cell

  in_group = tile % packing.tiles_per_group()
  fields_do_not_overlap(packing, tile, sample.cell, sample.height + 1)
  prove packing.first_cell(tile) == in_group * (1 << packing.cell_bits) by {
    first_cell_is_a_multiple(packing, tile)
  }

  prove word
    == (u32(sample.height + 1) <<% packing.place_bits) | u32(sample.cell) | packing.first_cell(tile)
  prove place == word & packing.place_mask()
  prove place == packing.first_cell(tile) + sample.cell
  prove place == in_group * (side * side) + sample.cell
}

// A tile's group and first cell are enough to tell which tile it is.
pub proof fn tile_at_undoes_first_cell(packing: Packing, tile: TileId) {
  claim packing.tile_at(packing.group_of(tile), packing.first_cell(tile)) == tile by bits
}

// Every cell of a tile has a place, and there are bits enough for every level.
pub spec fn Packing.suits(self, side: TileSide, tallest: Height) -> Bool {
  1 << @cell_bits == side * side and tallest + 1 < 1 << (32 - @place_bits)
}

pub spec fn Packing.place_in(self, sample: u32) -> Int { sample % (1 << @place_bits) }

pub spec fn Packing.level_in(self, sample: u32) -> Level { u16.wrap(sample >> @place_bits) }

spec fn words_in(packed: [u8]) -> [u32] {
  range_list(0, packed.size / sample_bytes).map(index => packed.load_le32(index * sample_bytes))
}

// Each cell is at the highest of its level before and those of its samples.
spec fn Packing.is_raised(self, before: [Level], after: [Level], samples: [u32]) -> Bool {
  @is_raised_by_first(before, after, samples, samples.size)
}

spec fn Packing.is_raised_by_first(
  self,
  before: [Level],
  after: [Level],
  samples: [u32],
  count: Int,
) -> Bool {
  before.size == after.size
    and count <= samples.size
    and (every i in 0..count {
      @place_in(samples[i]) < after.size and after[@place_in(samples[i])] >= @level_in(samples[i])
    })
    and every place, level in after {
      level == before[place]
        or (level > before[place] and any i in 0..count {
          @place_in(samples[i]) == place and @level_in(samples[i]) == level
        })
    }
}
