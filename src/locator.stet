// Works out which tile and cell each point of a block is in, with vectors.
//
// The tiles around the middle of the scan are in a square frame, and each has a key by which it can
// be looked up in a plain table. A point outside the frame is a stray, and takes a slower way.
part proofs/locator

import masks
import ./block { Block }
import ./divisor { Divisor, a_divisor_is_exact }
import ./grid { Coordinate, Grid, Height, Point, Sample, Tile }
import ./packing { Packing }
import ./places { BlockSize, absent, block_points, lanes, square_mm }

// At this width, the rows of a table fall in different sets of the processor's cache.
pub const max_frame_side = 248

pub type FrameSide = Int where 0 <= it <= max_frame_side

// A tile's position in the frame, row by row.
pub type Key = u32

pub type Frame {
  pub readonly layout: Grid,
  pub readonly center: Point,
  corner: Tile,
  side: FrameSide,
}
  claim fits_in_square(@layout, @center.x, @corner.column, @side)
  claim fits_in_square(@layout, @center.y, @corner.row, @side)

// The frame is narrower than `side` if it wouldn't fit in a block's square.
pub fn Frame.new(layout: Grid, center: Point, side: FrameSide) -> Frame {
  fitted = min(side, square_mm / 2 / (layout.cell_mm * layout.tile_side))
  (middle, _) = layout.locate(center)
  corner = Tile { row: middle.row - fitted / 2, column: middle.column - fitted / 2 }
  proof frame_fits(layout, center.x, fitted)
  proof frame_fits(layout, center.y, fitted)
  Frame { layout, center, corner, side: fitted }
}

// The key of a place that's absent or has a stray. It comes after all the tiles' keys.
pub fn Frame.no_tile(self) -> Key {
  claim result == @side * @side

  u32(@side * @side)
}

pub fn Frame.tile(self, key: Key) -> Tile {
  require key < @no_tile()

  claim @key_of(result.row, result.column) == key

  Tile { row: @corner.row + key / @side, column: @corner.column + key % @side }
}

pub fn Frame.key(self, tile: Tile) -> Key? {
  spec key = @key_of(tile.row, tile.column)
  claim if result is some(found) { found == key and key < @no_tile() } else { key == @no_tile() }

  (row, column) = (tile.row - @corner.row, tile.column - @corner.column)
  if 0 <= row < @side and 0 <= column < @side { u32(row * @side + column) } else { none }
}

// Where the points of the latest block are.
pub type Locator {
  frame: Frame,
  by_cell: Divisor,
  pub readonly size: BlockSize = 0,

  // There's a spare one at the end, so that each can be compared with the next.
  pub readonly keys: [Key; block_points + 1] = [0; block_points + 1],

  // Each is packed as `Packing.pack` would.
  pub readonly samples: [u32; block_points] = [0; block_points],
  pub readonly strays: List<(Tile, Sample)> = [],

  // The height of the tallest point in any block so far.
  pub readonly tallest: Height = 0,
}
  claim @by_cell.is_for(min(@frame.layout.cell_mm, square_mm))

pub fn Locator.new(frame: Frame) -> Locator {
  Locator { frame, by_cell: Divisor(min(frame.layout.cell_mm, square_mm)) }
}

// Leaves `samples` as they were, since the census has no use for them.
pub simd fn Locator.find_tiles(edit self, points: Block) {
  claim @has_located(points)

  @locate(points, none)
}

pub simd fn Locator.find_cells(edit self, points: Block, packing: Packing) {
  claim @has_located(points) and @has_samples(points, packing, points.near.size)

  @locate(points, packing)
}

// A lane outside the frame may wrap, and what it computes isn't used.
inline fn Locator.locate(edit self, points: Block, packing: Packing?) {
  require points.near.is_around(@frame.center)

  claim @has_located(points)
  claim if packing is some(given) {
    @has_samples(points, given, points.near.size.round_up(lanes))
  }

  Frame { layout, corner, side, .. } = @frame
  tile_mm = layout.cell_mm * layout.tile_side
  west = u32.wrap(corner.column * tile_mm - points.near.west)
  south = u32.wrap(corner.row * tile_mm - points.near.south)
  (width, no_tile, by_cell) = (u32(side * tile_mm), @frame.no_tile(), @by_cell)
  (shift, within) = (u32(layout.tile_side).trailing_zeros() & 15, u32(layout.tile_side - 1))
  level_shift = packing?.place_bits else 0

  var highest = [u32(0); lanes], last_key = [u32(0); lanes]
  for row in 0..points.near.size.ceil_div(lanes) {
    invariant @has_keys(points, row * lanes)
    invariant every place in 0..row * lanes {
      @keys[place] <= last_key[place % lanes] <= no_tile
        and points.near.thirds[place] <= highest[place % lanes]
    }

    invariant every key in last_key { key <= no_tile }
    invariant if packing is some(given) { @has_samples(points, given, row * lanes) }

    var keys = [u32(0); lanes], samples = [u32(0); lanes]
    at = row * lanes
    for k in 0..lanes {
      invariant every j in 0..k { keys[j] == @frame.key_at(points, at + j) }
      invariant every key in last_key { key <= no_tile }
      invariant every j in 0..k {
        keys[j] <= last_key[j] and points.near.thirds[at + j] <= highest[j]
      }

      invariant every place in 0..at {
        @keys[place] <= last_key[place % lanes]
          and points.near.thirds[place] <= highest[place % lanes]
      }

      invariant every j in 0..k {
        if keys[j] != no_tile { samples[j] == @frame.sample_at(points, at + j, level_shift) }
      }

      (east, north) = (points.near.easts[at + k] -% west, points.near.norths[at + k] -% south)
      (x, y) = (by_cell.divide(east), by_cell.divide(north))
      key = (y >> shift) *% u32(side) +% (x >> shift)
      keys[k] = if max(east, north) < width { key } else { no_tile }
      last_key[k] = max(last_key[k], keys[k])
      height = points.near.thirds[at + k]
      highest[k] = max(highest[k], height)
      level = block.centimeters(height) +% 1
      samples[k] = (level <<% level_shift) | ((y & within) <<% shift) | (x & within)
      proof lane_is_exact(@frame, by_cell, points, at + k, level_shift, keys[k], samples[k])
    }

    for k in 0..lanes { @keys[at + k] = keys[k] }
    if packing is not none {
      for k in 0..lanes { @samples[at + k] = samples[k] }
    }
  }

  var top: u32 = 0
  for height in highest { top = max(top, height) }
  @tallest = max(@tallest, u16(block.centimeters(top)))
  @size = points.near.size
  @strays.clear()
  if masks.bitmask_x16(k => last_key[k] == no_tile) != 0 or not points.far.is_empty() {
    @find_strays(points)
  }
}

simd fn Locator.find_strays(edit self, points: Block) {
  spec count = points.near.size.round_up(lanes)
  proved require points.near.is_around(@frame.center) and @strays.is_empty()

  claim @lists_strays(points, count, points.far.size)
  claim @tallest >= old @tallest and every point in points.far { point.height <= @tallest }

  no_tile = @frame.no_tile()
  for row in 0..points.near.size.ceil_div(lanes) {
    invariant @lists_strays(points, row * lanes, 0)

    at = row * lanes
    if masks.bitmask_x16(k => (@keys[at + k] == no_tile) & (points.near.easts[at + k] != absent))
        == 0 {
      prove every place in at..at + lanes { not is_stray(@keys, no_tile, points, place) }
      prove every end in at..at + lanes + 1 {
        range_list(0, end).filter(place => is_stray(@keys, no_tile, points, place))
          == range_list(0, at).filter(place => is_stray(@keys, no_tile, points, place))
      }

      continue
    }

    for place in at..at + lanes {
      invariant @lists_strays(points, place, 0)

      if @keys[place] == no_tile and points.get(place) is some(point) {
        @strays.push(@frame.layout.locate(point))
      }
    }
  }

  for point in points.far {
    @strays.push(@frame.layout.locate(point))
    @tallest = max(@tallest, point.height)
  }
}

// Along one axis, the frame is at most half as wide as a block's square, and lies inside it.
spec fn fits_in_square(layout: Grid, center: Int, corner: Int, side: Int) -> Bool {
  tile_mm = layout.cell_mm * layout.tile_side
  side == 0
    or (side * tile_mm <= square_mm / 2
      and center - square_mm / 2 <= corner * tile_mm
      and corner * tile_mm + side * tile_mm <= center + square_mm / 2)
}

spec fn Frame.key_of(self, row: Int, column: Int) -> Int {
  (north, east) = (row - @corner.row, column - @corner.column)
  if 0 <= north < @side and 0 <= east < @side { north * @side + east } else { @side * @side }
}

// So a point is packed the same way whether or not it's a stray.
pub proof fn vectors_pack_as_plain_code_does(
  frame: Frame,
  points: Block,
  place: Int,
  packing: Packing,
) {
  require 0 <= place < block_points, points.near.is_around(frame.center)

  claim if points.get(place) returns some(point)
      and packing.pack(frame.layout.locate(point).1) returns word {
    frame.sample_at(points, place, packing.place_bits) == word
  }
}

pub proof fn no_two_tiles_share_a_key(frame: Frame, a: Tile, b: Tile) {
  require frame.key_of(a.row, a.column) == frame.key_of(b.row, b.column) < frame.no_tile()

  claim a == b
}

// The key of the point at a place, by plain division.
spec fn Frame.key_at(self, points: Block, place: Int) -> Int {
  opaque

  require 0 <= place < block_points, points.near.is_around(@center)

  if points.near.easts[place] == absent { return @no_tile() }
  @key_of(@layout.tile_along(points.near.y_at(place)), @layout.tile_along(points.near.x_at(place)))
}

spec fn Frame.sample_at(self, points: Block, place: Int, place_bits: Int) -> u32 {
  opaque

  require 0 <= place < block_points, points.near.is_around(@center), 0 <= place_bits < 32

  (row, column) =
    (@layout.cell_along(points.near.y_at(place)), @layout.cell_along(points.near.x_at(place)))
  level = u32(points.height_at(place) + 1)
  (level <<% place_bits) | u32.wrap(row * @layout.tile_side + column)
}

// Each of the block's points has the key of its own tile, or else is listed once as a stray. None
// is above `tallest`.
spec fn Locator.has_located(self, points: Block) -> Bool {
  count = points.near.size.round_up(lanes)
  @size == points.near.size
    and @has_keys(points, count)
    and @lists_strays(points, count, points.far.size)
    and (every place in 0..count { points.height_at(place) <= @tallest })
    and every point in points.far { point.height <= @tallest }
}

// The strays are the points with no key among the first `count` places, and then the first `far` of
// those that are outside the block's square.
spec fn Locator.lists_strays(self, points: Block, count: Int, far: Int) -> Bool {
  require 0 <= count <= block_points,
    0 <= far <= points.far.size,
    points.near.is_around(@frame.center)

  places = range_list(0, count).filter(place => is_stray(@keys, @frame.no_tile(), points, place))
  @strays.size == places.size + far
    and (every i, place in places {
      0 <= place < block_points
        and @frame.layout.is_place_of(
          @strays[i],
          points.near.x_at(place),
          points.near.y_at(place),
          points.height_at(place),
        )
    })
    and every i in 0..far {
      point = points.far[i]
      @frame.layout.is_place_of(@strays[places.size + i], point.x, point.y, point.height)
    }
}

spec fn is_stray(keys: [Key], no_tile: Key, points: Block, place: Int) -> Bool {
  0 <= place < block_points and keys.get(place) == no_tile and points.near.easts[place] != absent
}

spec fn Locator.has_keys(self, points: Block, count: Int) -> Bool {
  count <= block_points
    and points.near.is_around(@frame.center)
    and every place in 0..count { @keys[place] == @frame.key_at(points, place) }
}

spec fn Locator.has_samples(self, points: Block, packing: Packing, count: Int) -> Bool {
  count <= block_points and points.near.is_around(@frame.center) and every place in 0..count {
    if @keys[place] != @frame.no_tile() {
      @samples[place] == @frame.sample_at(points, place, packing.place_bits)
    }
  }
}
