// Keeps each tile's trees, and lists them in one order, whatever order the tiles were finished in.
//
// Nothing has to be sorted. A tile's trees are found row by row, so the list takes one row from
// each tile in turn, along a band of tiles that stand side by side.
import io
import ./census { Census }
import ./grid { Height, Sample, TileSide }
import ./schedule { TileId }

pub const tree_bytes = 4

// The row and the column count cells from the map's origin.
pub data Tree { row: Int, column: Int, height: Height }

// The bytes `start..end`.
data Span { start: Int = 0, end: Int = 0 }

// The trees are in one log, which begins in the spill file and ends in `recent`.
pub type TreeList {
  capacity: Int,
  spill: io.File,
  spilled_bytes: Int = 0,
  recent: List<u8> = [],
  spans: List<Span>,
}

// It holds up to `capacity` trees in memory, and as many again while they're being listed.
pub fn TreeList.new(tiles: Size, capacity: Int, take spill: io.File) -> TreeList {
  require capacity > 0

  TreeList { capacity, spill, spans: List.filled(tiles, Span {}) }
}

pub fn TreeList.count(self) -> Int { @size() / tree_bytes }

// `tops` has all of the tile's trees, in the order of their cells.
pub fn TreeList.add(edit self, tile: TileId, tops: [Sample]) fails io.Error {
  start = @size()
  for top in tops {
    if @recent.size == @capacity * tree_bytes {
      @spill.write_at(@spilled_bytes, @recent)
      @spilled_bytes += @recent.size
      @recent.clear()
    }

    @recent.put_le16(top.cell)
    @recent.put_le16(top.height)
  }

  @spans[tile] = Span { start, end: @size() }
}

// Visits the trees from south to north, and then from west to east.
pub inline fn TreeList.each<E>(
  self,
  tiles: Census,
  side: TileSide,
  visit: fn(Tree) fails E | io.Error,
) fails E | io.Error {
  var first = 0, buffer = List<u8>()
  while first < @spans.size {
    band = tiles.tile(u32(first)).row
    var cursors = List<Cursor>()
    while first < @spans.size and tiles.tile(u32(first)).row == band {
      cursors.push(Cursor { west: tiles.tile(u32(first)).column * side, unread: @spans[first] })
      first += 1
    }

    room = max(@capacity / cursors.size, 1) * tree_bytes
    buffer.grow_to(cursors.size * room, 0)
    for row in 0..side {
      for index, edit cursor in cursors {
        edit part = buffer.chunk(index, room)
        while cursor.at < cursor.filled or @refill(edit cursor, edit part) {
          column = Int(part.load_le16(cursor.at)) - row * side
          if column >= side { break }
          height = part.load_le16(cursor.at + 2)
          visit(Tree { row: band * side + row, column: cursor.west + column, height })
          cursor.at += tree_bytes
        }
      }
    }
  }
}

// How far one tile has been listed. Its next trees are at `at..filled` in its part of the buffer.
data Cursor { west: Int, unread: Span, at: Int = 0, filled: Int = 0 }

// Returns false if the tile has no more trees.
fn TreeList.refill(self, edit cursor: Cursor, edit part: [u8]) -> Bool fails io.Error {
  Span { start, end } = cursor.unread
  if start == end { return false }

  is_spilled = start < @spilled_bytes
  size = min(part.size, (if is_spilled { min(end, @spilled_bytes) } else { end }) - start)
  if not is_spilled {
    part[..size].copy_from(@recent[start - @spilled_bytes..][..size])
  } else if @spill.read_at(start, edit part[..size]) < size {
    fail @spill.error(:changed)
  }

  cursor = Cursor { west: cursor.west, unread: Span { start: start + size, end }, filled: size }
  true
}

fn TreeList.size(self) -> Int { @spilled_bytes + @recent.size }
