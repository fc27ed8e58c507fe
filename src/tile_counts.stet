// A count for each of a set of tiles. Both passes look up a tile for every point outside the frame,
// and a general Map is slow at that, so this is a hash table that's made for tiles.
import ./grid { Tile }

const vacant = u32.max_value()

// Each tile has a position in the two public lists, in the order in which they were added.
pub type TileCounts {
  pub readonly tiles: List<Tile> = [],
  pub readonly counts: List<Int> = [],

  // Positions, with linear probing. There are 2^bits slots, and at least half of them are vacant.
  slots: List<u32> = [vacant, vacant],
  bits: SlotBits = 1,
}

type SlotBits = Int where 1 <= it <= 33

pub fn TileCounts.new() -> TileCounts { TileCounts {} }

pub inline fn TileCounts.position(self, tile: Tile) -> u32? {
  position = @slots[@slot_for(tile)]
  if position == vacant { none } else { position }
}

pub inline fn TileCounts.add(edit self, tile: Tile, count: Int) {
  if @position(tile) is some(position) { @counts[position] += count } else { @insert(tile, count) }
}

fn TileCounts.insert(edit self, tile: Tile, count: Int) {
  if 2 * @tiles.size == @slots.size {
    @bits += 1
    @slots = List.filled(1 << @bits, vacant)
    for position, earlier in @tiles { @slots[@slot_for(earlier)] = u32(position) }
  }

  @slots[@slot_for(tile)] = u32(@tiles.size)
  @tiles.push(tile)
  @counts.push(count)
}

// Returns the tile's slot, or the vacant one where it would go. The multipliers are those of the R2
// sequence, which spreads a patch of tiles so evenly that the first probe nearly always hits.
inline fn TileCounts.slot_for(self, tile: Tile) -> Int {
  hash =
    u64.wrap(tile.row) *% 0xc13f_a9a9_02a6_328f +% u64.wrap(tile.column) *% 0x91e1_0da5_c79e_7b1d
  var slot = Int(hash >> (64 - @bits))
  while @slots[slot] != vacant and @tiles[@slots[slot]] != tile {
    slot = (slot + 1) & (@slots.size - 1)
  }

  slot
}
