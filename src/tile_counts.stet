// A count for each of a set of tiles. Both passes look up a tile for every point outside the frame,
// and a general Map is slow at that, so this is a hash table that's made for tiles.
import ./grid { Tile }

const vacant = u32.max_value()

// Each tile has a position in the two public lists, in the order in which they were added.
pub type TileCounts {
  pub readonly tiles: List<Tile> = [],
  pub readonly counts: List<Int> = [],

  // Positions, with linear probing. There are 2^bits slots, and at least half of them are vacant.
  slots: List<u32> = [vacant, vacant],
  bits: SlotBits = 1,

  // The slot that has each position.
  places: ProofOnly<List<Int>> = proof_only([]),
}
  claim @counts.size == @tiles.size and @slots.size == 1 << @bits
  claim are_distinct(@tiles)
  claim @places.size == @tiles.size and is_index(@slots, @bits, @tiles, @places)

type SlotBits = Int where 1 <= it <= 33

pub fn TileCounts.new() -> TileCounts { TileCounts {} }

pub inline fn TileCounts.position(self, tile: Tile) -> u32? {
  claim if result is some(found) { @tiles.get(found) == tile } else { not @tiles.has(tile) }

  position = @slots[slot_for(@slots, @bits, @tiles, @places, tile)]
  if position == vacant { none } else { position }
}

pub inline fn TileCounts.add(edit self, tile: Tile, count: Int) {
  claim if (old @tiles).find(tile) is some(known) {
    @tiles == old @tiles
      and @counts == (old @counts).with_item_at(known, old @counts[known] + count)
  } else {
    @tiles == old @tiles + [tile] and @counts == old @counts + [count]
  }

  if @position(tile) is some(position) { @counts[position] += count } else { @insert(tile, count) }
}

fn TileCounts.insert(edit self, tile: Tile, count: Int) {
  proved require not @tiles.has(tile)

  if 2 * @tiles.size == @slots.size {
    @bits += 1
    @slots = List.filled(1 << @bits, vacant)
    @places = proof_only([])
    for position in 0..@tiles.size { index(edit @slots, @bits, @tiles, edit @places, position) }
  }

  @tiles.push(tile)
  @counts.push(count)
  index(edit @slots, @bits, @tiles, edit @places, @tiles.size - 1)
}

// Gives a slot to the first tile that has none.
inline fn index(
  edit slots: [u32],
  bits: SlotBits,
  tiles: [Tile],
  edit places: ProofOnly<List<Int>>,
  position: Int,
) {
  require 0 <= position < vacant
  proved require position == places.size and position < tiles.size and are_distinct(tiles)
  proved require slots.size == 1 << bits and is_index(slots, bits, tiles, places)

  claim is_index(slots, bits, tiles, places) and places.size == position + 1

  slot = slot_for(slots, bits, tiles, places, tiles[position])
  slots[slot] = u32(position)
  places = proof_only(places + [slot])
}

// Returns the tile's slot, or the vacant one where it would go.
inline fn slot_for(
  slots: [u32],
  bits: SlotBits,
  tiles: [Tile],
  places: ProofOnly<List<Int>>,
  tile: Tile,
) -> Int {
  proved require slots.size == 1 << bits and is_index(slots, bits, tiles, places)

  claim 0 <= result < slots.size and is_unbroken(slots, first_slot(tile, bits), result)
  claim if slots[result] == vacant {
    every position in 0..places.size { tiles[position] != tile }
  } else {
    tiles[slots[result]] == tile
  }

  var slot = first_slot(tile, bits)
  while slots[slot] != vacant and tiles[slots[slot]] != tile {
    invariant 0 <= slot < slots.size and is_unbroken(slots, first_slot(tile, bits), slot)
    invariant every position, place in places {
      if tiles[position] == tile { is_unbroken(slots, slot, place) }
    }

    slot = (slot + 1) & (slots.size - 1)
  }

  slot
}

// The multipliers are those of the R2 sequence, which spreads a patch of tiles so evenly that the
// first probe nearly always hits.
inline fn first_slot(tile: Tile, bits: SlotBits) -> Int {
  claim 0 <= result < 1 << bits

  hash =
    u64.wrap(tile.row) *% 0xc13f_a9a9_02a6_328f +% u64.wrap(tile.column) *% 0x91e1_0da5_c79e_7b1d
  Int(hash >> (64 - bits))
}

spec fn are_distinct(tiles: [Tile]) -> Bool {
  every later in 0..tiles.size {
    every earlier in 0..later { tiles[earlier] != tiles[later] }
  }
}

// The slots have just the first `places.size` tiles, and probing for one meets no vacancy.
spec fn is_index(slots: [u32], bits: SlotBits, tiles: [Tile], places: [Int]) -> Bool {
  places.size <= min(tiles.size, vacant)
    and (every position in slots { position == vacant or position < places.size })
    and every position, place in places {
      0 <= place < slots.size
        and slots[place] == position
        and is_unbroken(slots, first_slot(tiles[position], bits), place)
    }
}

// No slot from `first` up to `end` is vacant, going on from the last slot to slot 0.
spec fn is_unbroken(slots: [u32], first: Int, end: Int) -> Bool {
  every slot, position in slots {
    if (if first <= end { first <= slot < end } else { first <= slot or slot < end }) {
      position != vacant
    }
  }
}
