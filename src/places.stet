// The places of a block, which hold a few hundred of the scan's points, laid out for vectors. A
// Block of heights and the Echoes of a scan of elevations both keep their points in these.
//
// To fit in 32 bits, a position is kept in millimeters from the corner of a square that's about
// 1,000 km wide. The rare point outside that square has no place, and is listed by itself.
part proofs/places

import masks
import ./area { Bounds }
import ./grid { Coordinate, Point }

pub const block_points = 512
pub const lanes = 16

pub const square_mm = 1 << 30

// A point's third number is counted from this far below zero, so that none is negative.
pub const depth_mm = 10 * grid.max_height_cm

// The `easts` of a place that has no point in it. Its `thirds` is 0.
pub const absent = u32.max_value()

// One number for each of `lanes` points.
pub type Row = [u32; lanes]

pub type BlockSize = Int where 0 <= it <= block_points

// The west or south side of a square whose middle is a Coordinate.
pub type Edge = Int where -grid.max_coordinate_mm - square_mm <= it <= grid.max_coordinate_mm

pub data Places {
  west: Edge,
  south: Edge,
  size: BlockSize = 0,
  easts: [u32; block_points] = [absent; block_points],
  norths: [u32; block_points] = [0; block_points],

  // Heights or elevations, in millimeters from `depth_mm` below zero.
  thirds: [u32; block_points] = [0; block_points],
}

pub fn Places.new(center: Point) -> Places {
  Places { west: center.x - square_mm / 2, south: center.y - square_mm / 2 }
}

pub inline fn Places.is_around(self, center: Point) -> Bool {
  @west == center.x - square_mm / 2 and @south == center.y - square_mm / 2
}

// The caller then has to fill each place. The rest of the last row is absent.
pub fn Places.begin(edit self, size: BlockSize) {
  @size = size
  @easts[size..size.round_up(lanes)].fill(absent)
  @thirds[size..size.round_up(lanes)].fill(0)
}

pub inline fn Places.clear(edit self, place: Int) { (@easts[place], @thirds[place]) = (absent, 0) }

// Returns false, and changes nothing, if the point is outside the square.
pub inline fn Places.put(
  edit self,
  place: Int,
  x: Coordinate,
  y: Coordinate,
  third_mm: Int,
) -> Bool {
  (east, north) = (x - @west, y - @south)
  if not (0 <= east < square_mm and 0 <= north < square_mm) { return false }

  @easts[place] = u32(east)
  @norths[place] = u32(north)
  @thirds[place] = u32(depth_mm + third_mm)
  true
}

pub simd fn Places.count(self) -> Int { @easts[..@size].count(east => east != absent) }

// Fills `kept` with the points that are within the bounds. It leaves no places absent between them,
// since those are slow to bin.
pub simd fn Places.crop(self, bounds: Bounds, edit kept: Places) {
  spec count = @size.round_up(lanes)
  claim kept.is_crop_of(self, bounds)

  (west, east) = (offset_in_square(bounds.west, @west), offset_in_square(bounds.east, @west))
  (south, north) = (offset_in_square(bounds.south, @south), offset_in_square(bounds.north, @south))
  var size = 0
  for row in 0..@size.ceil_div(lanes) {
    invariant if @is_in_square(count) { kept.has_first(size, self, bounds, row * lanes) }

    at = row * lanes
    var left = u64(masks.bitmask_x16(k => {
      (x, y) = (@easts[at + k], @norths[at + k])
      (west <= x) & (x < east) & (south <= y) & (y < north)
    }))

    // In the order of a flight, a row is usually all in or all out.
    if left == u16.max_value() {
      proof a_run_is_kept(self, bounds, at, at + lanes)
      kept.easts[size..][..lanes].copy_from(@easts[at..][..lanes])
      kept.norths[size..][..lanes].copy_from(@norths[at..][..lanes])
      kept.thirds[size..][..lanes].copy_from(@thirds[at..][..lanes])
      size += lanes
      continue
    }

    spec var done = at
    while left != 0 {
      invariant at <= done <= at + lanes and 0 <= size <= done
      invariant if @is_in_square(count) {
        every k in 0..64 {
          has_bit(left, k) == (done <= at + k and k < lanes and @is_within(bounds, at + k))
        }
      }

      invariant if @is_in_square(count) { kept.has_first(size, self, bounds, done) }

      place = at + masks.first_set_bit(left)
      proof a_run_is_skipped(self, bounds, done, place)
      proof a_run_is_kept(self, bounds, place, place + 1)
      spec done = place + 1
      kept.easts[size] = @easts[place]
      kept.norths[size] = @norths[place]
      kept.thirds[size] = @thirds[place]
      size += 1
      left = masks.clear_first_set_bit(left)
    }

    proof a_run_is_skipped(self, bounds, done, at + lanes)
  }

  (kept.west, kept.south) = (@west, @south)
  kept.begin(size)
}

// A side that's beyond the square has the same points on either hand as the square's own side.
inline fn offset_in_square(side: Int, edge: Edge) -> u32 { u32((side - edge).clamp(0, square_mm)) }

// What one point adds to a checksum.
pub inline fn hash(east: u32, north: u32, height: u32) -> u32 {
  var bits = east *% 0x9e37_79b1 +% north *% 0x85eb_ca6b +% height *% 0xc2b2_ae35
  bits = (bits ^ (bits >> 16)) *% 0x7feb_352d
  bits ^ (bits >> 15)
}

// A bit for each place that vectors couldn't fill. It starts with every place in doubt.
pub data Doubts { rows: [u16; block_points / lanes] }

pub fn Doubts.new() -> Doubts { Doubts { rows: [u16.max_value(); block_points / lanes] } }

// Visits those of the first `size` places that are in doubt, in order.
pub inline fn Doubts.each<E>(self, size: BlockSize, visit: fn(Int) fails E) fails E {
  if size == block_points and masks.bitmask_x32(row => @rows[row] != 0) == 0 { return }
  for row in 0..size.ceil_div(lanes) {
    var left = u64(@rows[row])
    while left != 0 and row * lanes + masks.first_set_bit(left) < size {
      visit(row * lanes + masks.first_set_bit(left))
      left = masks.clear_first_set_bit(left)
    }
  }
}

// The rest of this file is only used by claims.

pub spec fn Places.x_at(self, place: Int) -> Int {
  require 0 <= place < block_points

  @west + @easts[place]
}

pub spec fn Places.y_at(self, place: Int) -> Int {
  require 0 <= place < block_points

  @south + @norths[place]
}

// It has just the points of `whole` that are within the bounds, in order and with no gaps.
pub spec fn Places.is_crop_of(self, whole: Places, bounds: Bounds) -> Bool {
  count = whole.size.round_up(lanes)
  @west == whole.west
    and @south == whole.south
    and (not whole.is_in_square(count) or @has_first(@size, whole, bounds, count))
    and every place in @size..@size.round_up(lanes) { @easts[place] == absent }
}

// Each of the first `count` places is absent or has a position in the square.
spec fn Places.is_in_square(self, count: Int) -> Bool {
  count <= block_points and every place in 0..count {
    @easts[place] == absent or max(@easts[place], @norths[place]) < square_mm
  }
}

spec fn Places.is_within(self, bounds: Bounds, place: Int) -> Bool {
  0 <= place < block_points
    and @easts[place] != absent
    and bounds.west <= @x_at(place) < bounds.east
    and bounds.south <= @y_at(place) < bounds.north
}

spec fn Places.places_within(self, bounds: Bounds, count: Int) -> [Int] {
  range_list(0, count).filter(place => @is_within(bounds, place))
}

// Its first `size` places have just the points within the bounds from the first `count` of `whole`.
spec fn Places.has_first(self, size: Int, whole: Places, bounds: Bounds, count: Int) -> Bool {
  places = whole.places_within(bounds, count)
  size == places.size and size <= block_points and every i, place in places {
    0 <= place < block_points
      and @easts[i] == whole.easts[place]
      and @norths[i] == whole.norths[place]
      and @thirds[i] == whole.thirds[place]
  }
}
