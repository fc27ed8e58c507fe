// A set of tiles, or of pages of patches. One is looked up for every point outside the frame and
// for every elevation, and a general Map is slow at that, so this is a hash table that's made for
// them.

// One square of a grid that covers the map.
pub trait Square: Equal + Plain { row_and_column(self) -> (Int, Int) uses nothing }

const vacant = u32.max_value()

// Each square has a position in `squares`, which is in the order in which they were added.
pub type SquareSet<S: Square> {
  pub readonly squares: List<S> = [],

  // Positions, with linear probing. There are 2^bits slots, and at least half of them are vacant.
  slots: List<u32> = [vacant, vacant],
  bits: SlotBits = 1,

  // The slot that has each position.
  places: ProofOnly<List<Int>> = proof_only([]),
}
  claim @slots.size == 1 << @bits
  claim are_distinct(@squares)
  claim @places.size == @squares.size and is_index(@slots, @bits, @squares, @places)

type SlotBits = Int where 1 <= it <= 33

pub fn SquareSet.new() -> SquareSet<S> { SquareSet {} }

pub inline fn SquareSet.position(self, square: S) -> u32? {
  claim if result is some(found) { @squares.get(found) == square } else { not @squares.has(square) }

  position = @slots[slot_for(@slots, @bits, @squares, @places, square)]
  if position == vacant { none } else { position }
}

pub fn SquareSet.add_new(edit self, square: S) {
  proved require not @squares.has(square)

  claim @squares == old @squares + [square]

  if 2 * @squares.size == @slots.size {
    @bits += 1
    @slots = List.filled(1 << @bits, vacant)
    @places = proof_only([])
    for position in 0..@squares.size { index(edit @slots, @bits, @squares, edit @places, position) }
  }

  @squares.push(square)
  index(edit @slots, @bits, @squares, edit @places, @squares.size - 1)
}

// Returns its position, whether or not it's new.
pub inline fn SquareSet.add(edit self, square: S) -> u32 {
  if @position(square) is some(known) { return known }
  @add_new(square)
  u32(@squares.size - 1)
}

// Gives a slot to the first square that has none.
inline fn index<S: Square>(
  edit slots: [u32],
  bits: SlotBits,
  squares: [S],
  edit places: ProofOnly<List<Int>>,
  position: Int,
) {
  require 0 <= position < vacant
  proved require position == places.size and position < squares.size and are_distinct(squares)
  proved require slots.size == 1 << bits and is_index(slots, bits, squares, places)

  claim is_index(slots, bits, squares, places) and places.size == position + 1

  slot = slot_for(slots, bits, squares, places, squares[position])
  slots[slot] = u32(position)
  places = proof_only(places + [slot])
}

// Returns the square's slot, or the vacant one where it would go.
inline fn slot_for<S: Square>(
  slots: [u32],
  bits: SlotBits,
  squares: [S],
  places: ProofOnly<List<Int>>,
  square: S,
) -> Int {
  proved require slots.size == 1 << bits and is_index(slots, bits, squares, places)

  claim 0 <= result < slots.size and is_unbroken(slots, first_slot(square, bits), result)
  claim if slots[result] == vacant {
    every position in 0..places.size { squares[position] != square }
  } else {
    squares[slots[result]] == square
  }

  var slot = first_slot(square, bits)
  while slots[slot] != vacant and squares[slots[slot]] != square {
    invariant 0 <= slot < slots.size and is_unbroken(slots, first_slot(square, bits), slot)
    invariant every position, place in places {
      if squares[position] == square { is_unbroken(slots, slot, place) }
    }

    slot = (slot + 1) & (slots.size - 1)
  }

  slot
}

// The multipliers are those of the R2 sequence, which spreads neighboring squares so evenly that
// the first probe nearly always hits.
inline fn first_slot<S: Square>(square: S, bits: SlotBits) -> Int {
  claim 0 <= result < 1 << bits

  (row, column) = square.row_and_column()
  hash = u64.wrap(row) *% 0xc13f_a9a9_02a6_328f +% u64.wrap(column) *% 0x91e1_0da5_c79e_7b1d
  Int(hash >> (64 - bits))
}

spec fn are_distinct<S: Square>(squares: [S]) -> Bool {
  every later in 0..squares.size {
    every earlier in 0..later { squares[earlier] != squares[later] }
  }
}

// The slots have just the first `places.size` squares, and probing for one meets no vacancy.
spec fn is_index<S: Square>(slots: [u32], bits: SlotBits, squares: [S], places: [Int]) -> Bool {
  places.size <= min(squares.size, vacant)
    and (every position in slots { position == vacant or position < places.size })
    and every position, place in places {
      0 <= place < slots.size
        and slots[place] == position
        and is_unbroken(slots, first_slot(squares[position], bits), place)
    }
}

// No slot from `first` up to `end` is vacant, going on from the last slot to slot 0.
spec fn is_unbroken(slots: [u32], first: Int, end: Int) -> Bool {
  every slot, position in slots {
    if (if first <= end { first <= slot < end } else { first <= slot or slot < end }) {
      position != vacant
    }
  }
}
