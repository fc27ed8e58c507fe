// Works out which tile and cell each point of a block is in, with vectors.
//
// The tiles around the middle of the scan are in a square frame, and each has a key by which it can
// be looked up in a plain table. A point outside the frame is a stray, and takes a slower way.
import masks
import ./block { Block, BlockSize, absent, block_points, lanes, square_mm }
import ./grid { Grid, Height, Point, Sample, Tile }
import ./packing { Packing }

// At this width, the rows of a table fall in different sets of the processor's cache.
pub const max_frame_side = 248

pub type FrameSide = Int where 0 <= it <= max_frame_side

// A tile's position in the frame, row by row.
pub type Key = u32

pub type Frame {
  pub readonly layout: Grid,
  pub readonly center: Point,
  corner: Tile,
  side: FrameSide,
}

// The frame is narrower than `side` if it wouldn't fit in a block's square.
pub fn Frame.new(layout: Grid, center: Point, side: FrameSide) -> Frame {
  fitted = min(side, square_mm / 2 / (layout.cell_mm * layout.tile_side))
  (middle, _) = layout.locate(center)
  corner = Tile { row: middle.row - fitted / 2, column: middle.column - fitted / 2 }
  Frame { layout, center, corner, side: fitted }
}

// The key of a place that's absent or has a stray. It comes after all the tiles' keys.
pub fn Frame.no_tile(self) -> Key { u32(@side * @side) }

pub fn Frame.tile(self, key: Key) -> Tile {
  require key < @no_tile()

  Tile { row: @corner.row + key / @side, column: @corner.column + key % @side }
}

pub fn Frame.key(self, tile: Tile) -> Key? {
  (row, column) = (tile.row - @corner.row, tile.column - @corner.column)
  if 0 <= row < @side and 0 <= column < @side { u32(row * @side + column) } else { none }
}

// Where the points of the latest block are.
pub type Locator {
  frame: Frame,
  by_cell: Divisor,
  pub readonly size: BlockSize = 0,

  // There's a spare one at the end, so that each can be compared with the next.
  pub readonly keys: [Key; block_points + 1] = [0; block_points + 1],

  // Each is packed as `Packing.pack` would.
  pub readonly samples: [u32; block_points] = [0; block_points],
  pub readonly strays: List<(Tile, Sample)> = [],

  // The height of the tallest point in any block so far.
  pub readonly tallest: Height = 0,
}

pub fn Locator.new(frame: Frame) -> Locator {
  Locator { frame, by_cell: Divisor(min(frame.layout.cell_mm, square_mm)) }
}

// Leaves `samples` as they were, since the first pass has no use for them.
pub simd fn Locator.find_tiles(edit self, points: Block) { @locate(points, none) }

pub simd fn Locator.find_cells(edit self, points: Block, packing: Packing) {
  @locate(points, packing)
}

// A lane outside the frame may wrap, and what it computes isn't used.
inline fn Locator.locate(edit self, points: Block, packing: Packing?) {
  Frame { layout, corner, side, .. } = @frame
  tile_mm = layout.cell_mm * layout.tile_side
  west = u32.wrap(corner.column * tile_mm - points.west)
  south = u32.wrap(corner.row * tile_mm - points.south)
  (width, no_tile, by_cell) = (u32(side * tile_mm), @frame.no_tile(), @by_cell)
  (shift, within) = (u32(layout.tile_side).trailing_zeros() & 15, u32(layout.tile_side - 1))
  level_shift = packing?.place_bits else 0

  var highest = [u32(0); lanes], last_key = [u32(0); lanes]
  for row in 0..points.size.ceil_div(lanes) {
    var keys = [u32(0); lanes], samples = [u32(0); lanes]
    at = row * lanes
    for k in 0..lanes {
      (east, north) = (points.easts[at + k] -% west, points.norths[at + k] -% south)
      (x, y) = (by_cell.divide(east), by_cell.divide(north))
      key = (y >> shift) *% u32(side) +% (x >> shift)
      keys[k] = if max(east, north) < width { key } else { no_tile }
      last_key[k] = max(last_key[k], keys[k])
      height = points.heights[at + k]
      highest[k] = max(highest[k], height)
      level = block.centimeters(height) +% 1
      samples[k] = (level <<% level_shift) | ((y & within) <<% shift) | (x & within)
    }

    for k in 0..lanes { @keys[at + k] = keys[k] }
    if packing is not none {
      for k in 0..lanes { @samples[at + k] = samples[k] }
    }
  }

  var top: u32 = 0
  for height in highest { top = max(top, height) }
  @tallest = max(@tallest, u16(block.centimeters(top)))
  @size = points.size
  @strays.clear()
  if masks.bitmask_x16(k => last_key[k] == no_tile) != 0 or not points.far.is_empty() {
    @find_strays(points)
  }
}

simd fn Locator.find_strays(edit self, points: Block) {
  no_tile = @frame.no_tile()
  for row in 0..points.size.ceil_div(lanes) {
    at = row * lanes
    if masks.bitmask_x16(k => (@keys[at + k] == no_tile) & (points.easts[at + k] != absent)) == 0 {
      continue
    }

    for place in at..at + lanes {
      if @keys[place] == no_tile and points.get(place) is some(point) {
        @strays.push(@frame.layout.locate(point))
      }
    }
  }

  for point in points.far {
    @strays.push(@frame.layout.locate(point))
    @tallest = max(@tallest, point.height)
  }
}

// Divides numbers below 2^29 exactly, by multiplying (Granlund and Montgomery, 1994).
type Divisor { multiplier: u32, shift: Int } where 0 <= shift <= 30

fn Divisor.new(divisor: Int) -> Divisor {
  require 1 <= divisor <= square_mm

  shift = (divisor - 1).bit_width()
  Divisor { multiplier: u32((1 << (30 + shift)).ceil_div(divisor)), shift }
}

inline fn Divisor.divide(self, number: u32) -> u32 {
  u32((u64(number <<% 2) * u64(@multiplier)) >> 32) >> @shift
}
