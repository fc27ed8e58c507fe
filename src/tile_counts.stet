// A count for each of a set of tiles.
import ./grid { Tile }
import ./square_set { SquareSet }

// A tile's count is at its position in the set.
pub type TileCounts { set: SquareSet<Tile> = SquareSet(), pub readonly counts: List<Int> = [] }
  claim @counts.size == @set.squares.size

pub fn TileCounts.new() -> TileCounts { TileCounts {} }

// They're in the order in which they were added.
pub inline fn TileCounts.tiles(self) -> [Tile] { @set.squares }

pub inline fn TileCounts.position(self, tile: Tile) -> u32? {
  claim if result is some(found) { @tiles().get(found) == tile } else { not @tiles().has(tile) }

  @set.position(tile)
}

pub inline fn TileCounts.add(edit self, tile: Tile, count: Int) {
  claim if (old @set.squares).find(tile) is some(known) {
    @set.squares == old @set.squares
      and @counts == (old @counts).with_item_at(known, old @counts[known] + count)
  } else {
    @set.squares == old @set.squares + [tile] and @counts == old @counts + [count]
  }

  if @position(tile) is some(position) {
    @counts[position] += count
  } else {
    @set.add_new(tile)
    @counts.push(count)
  }
}
