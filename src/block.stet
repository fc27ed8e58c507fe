// A few hundred of the scan's points, laid out for vectors. Both formats are read into this.
//
// To fit in 32 bits, a position is kept in millimeters from the corner of a square that's about
// 1,000 km wide. The rare point outside that square is listed by itself.
part proofs/block

import masks
import ./area { Area }
import ./grid { Point }

pub const block_points = 512
pub const lanes = 16

pub const square_mm = 1 << 30

// Heights are counted from this far below the ground, so that none is negative.
pub const depth_mm = 10 * grid.max_height_cm

// A scan of heights nearly always has some points that are lower than this, such as on the ground.
const low_cm = 200

// The `easts` of a place that has no point in it. Its height is 0.
pub const absent = u32.max_value()

// One number for each of `lanes` points.
pub type Row = [u32; lanes]

pub type BlockSize = Int where 0 <= it <= block_points

// The west or south side of a square whose middle is a Coordinate.
pub type Edge = Int where -grid.max_coordinate_mm - square_mm <= it <= grid.max_coordinate_mm

pub data Block {
  west: Edge,
  south: Edge,
  size: BlockSize = 0,
  easts: [u32; block_points] = [absent; block_points],
  norths: [u32; block_points] = [0; block_points],
  heights: [u32; block_points] = [0; block_points],
  far: List<Point> = [],
}

pub fn Block.new(center: Point) -> Block {
  Block { west: center.x - square_mm / 2, south: center.y - square_mm / 2 }
}

pub inline fn Block.is_around(self, center: Point) -> Bool {
  @west == center.x - square_mm / 2 and @south == center.y - square_mm / 2
}

// The caller then has to fill each place. The rest of the last row is absent.
pub fn Block.begin(edit self, size: BlockSize) {
  @size = size
  @easts[size..size.round_up(lanes)].fill(absent)
  @heights[size..size.round_up(lanes)].fill(0)
  @far.clear()
}

pub fn Block.set(edit self, place: Int, found: Point?) {
  (@easts[place], @heights[place]) = (absent, 0)
  point = found else return
  (east, north) = (point.x - @west, point.y - @south)
  if not (0 <= east < square_mm and 0 <= north < square_mm) { return @far.push(point) }

  @easts[place] = u32(east)
  @norths[place] = u32(north)
  @heights[place] = u32(depth_mm + 10 * Int(point.height))
}

pub fn Block.get(self, place: Int) -> Point? {
  claim (result is none) == (@easts[place] == absent)
  claim if result is some(point) {
    point.x == @x_at(place) and point.y == @y_at(place) and point.height == @height_at(place)
  }

  if @easts[place] == absent { return none }
  height = u16(centimeters(@heights[place]))
  Point { x: @west + @easts[place], y: @south + @norths[place], height }
}

pub fn Block.points(self) -> List<Point> {
  List.filled_by(@size, place => place).filter_map(place => @get(place)) + @far
}

pub simd fn Block.count(self) -> Int { @easts[..@size].count(east => east != absent) + @far.size }

pub simd fn Block.has_low_point(self) -> Bool {
  claim result
    == ((any place in 0..@size { @easts[place] != absent and @height_at(place) < 200 })
      or any point in @far { point.height < 200 })

  var lowest = u32.max_value()
  for place in 0..@size {
    lowest = min(lowest, if @easts[place] == absent { u32.max_value() } else { @heights[place] })
  }

  centimeters(lowest) < low_cm or @far.any(point => point.height < low_cm)
}

// Fills `kept` with the points that are within the bounds. It leaves no places absent between them,
// since those are slow to bin.
pub simd fn Block.crop(self, bounds: Area, edit kept: Block) {
  spec count = @size.round_up(lanes)
  claim kept.west == @west and kept.south == @south
  claim if @is_in_square(count) { kept.has_first(kept.size, self, bounds, count) }
  claim every place in kept.size..kept.size.round_up(lanes) { kept.easts[place] == absent }
  claim kept.far == @far.filter(
    point => bounds.west <= point.x < bounds.east and bounds.south <= point.y < bounds.north
  )

  (west, east) = (offset_in_square(bounds.west, @west), offset_in_square(bounds.east, @west))
  (south, north) = (offset_in_square(bounds.south, @south), offset_in_square(bounds.north, @south))
  var size = 0
  for row in 0..@size.ceil_div(lanes) {
    invariant if @is_in_square(count) { kept.has_first(size, self, bounds, row * lanes) }

    at = row * lanes
    var left = u64(masks.bitmask_x16(k => {
      (x, y) = (@easts[at + k], @norths[at + k])
      (west <= x) & (x < east) & (south <= y) & (y < north)
    }))

    // In the order of a flight, a row is usually all in or all out.
    if left == u16.max_value() {
      proof a_run_is_kept(self, bounds, at, at + lanes)
      kept.easts[size..][..lanes].copy_from(@easts[at..][..lanes])
      kept.norths[size..][..lanes].copy_from(@norths[at..][..lanes])
      kept.heights[size..][..lanes].copy_from(@heights[at..][..lanes])
      size += lanes
      continue
    }

    spec var done = at
    while left != 0 {
      invariant at <= done <= at + lanes and 0 <= size <= done
      invariant if @is_in_square(count) {
        every k in 0..64 {
          has_bit(left, k) == (done <= at + k and k < lanes and @is_within(bounds, at + k))
        }
      }

      invariant if @is_in_square(count) { kept.has_first(size, self, bounds, done) }

      place = at + masks.first_set_bit(left)
      proof a_run_is_skipped(self, bounds, done, place)
      proof a_run_is_kept(self, bounds, place, place + 1)
      spec done = place + 1
      kept.easts[size] = @easts[place]
      kept.norths[size] = @norths[place]
      kept.heights[size] = @heights[place]
      size += 1
      left = masks.clear_first_set_bit(left)
    }

    proof a_run_is_skipped(self, bounds, done, at + lanes)
  }

  (kept.west, kept.south) = (@west, @south)
  kept.begin(size)
  for point in @far {
    if bounds.has(point.x, point.y) { kept.far.push(point) }
  }
}

// A side that's beyond the square has the same points on either hand as the square's own side.
inline fn offset_in_square(side: Int, edge: Edge) -> u32 { u32((side - edge).clamp(0, square_mm)) }

// The blocks' checksums add up, with wrapping, to one that doesn't depend on the points' order or
// on where the scan was cut.
pub simd fn Block.checksum(self) -> u32 {
  var sum: u32 = 0
  for place in 0..@size {
    mixed = hash(@easts[place], @norths[place], centimeters(@heights[place]))
    sum +%= if @easts[place] == absent { 0 } else { mixed }
  }

  for point in @far {
    sum +%= hash(u32.wrap(point.x), u32.wrap(point.y), point.height)
  }

  sum
}

pub inline fn hash(east: u32, north: u32, height: u32) -> u32 {
  var bits = east *% 0x9e37_79b1 +% north *% 0x85eb_ca6b +% height *% 0xc2b2_ae35
  bits = (bits ^ (bits >> 16)) *% 0x7feb_352d
  bits ^ (bits >> 15)
}

// A bit for each place that vectors couldn't fill. It starts with every place in doubt.
pub data Doubts { rows: [u16; block_points / lanes] }

pub fn Doubts.new() -> Doubts { Doubts { rows: [u16.max_value(); block_points / lanes] } }

// Visits those of the first `size` places that are in doubt, in order.
pub inline fn Doubts.each<E>(self, size: BlockSize, visit: fn(Int) fails E) fails E {
  if size == block_points and masks.bitmask_x32(row => @rows[row] != 0) == 0 { return }
  for row in 0..size.ceil_div(lanes) {
    var left = u64(@rows[row])
    while left != 0 and row * lanes + masks.first_set_bit(left) < size {
      visit(row * lanes + masks.first_set_bit(left))
      left = masks.clear_first_set_bit(left)
    }
  }
}

// Fills the places that are in doubt with what `read_plainly` finds in them.
pub inline fn Block.settle<E>(edit self, doubts: Doubts, read_plainly: fn(Int) -> Point? fails E)
    fails E {
  doubts.each(@size, place => @set(place, read_plainly(place)))
}

// Rounds one of `heights` as `Reading.point` does. Its subtraction can't wrap.
pub inline fn centimeters(height: u32) -> u32 { (max(height, depth_mm) -% (depth_mm - 5)) / 10 }

pub spec fn Block.x_at(self, place: Int) -> Int {
  require 0 <= place < block_points

  @west + @easts[place]
}

pub spec fn Block.y_at(self, place: Int) -> Int {
  require 0 <= place < block_points

  @south + @norths[place]
}

pub spec fn Block.height_at(self, place: Int) -> Int {
  require 0 <= place < block_points

  (max(@heights[place] - depth_mm, 0) + 5) / 10
}

// Each of the first `count` places is absent or has a position in the square.
spec fn Block.is_in_square(self, count: Int) -> Bool {
  count <= block_points and every place in 0..count {
    @easts[place] == absent or max(@easts[place], @norths[place]) < square_mm
  }
}

spec fn Block.is_within(self, bounds: Area, place: Int) -> Bool {
  0 <= place < block_points
    and @easts[place] != absent
    and bounds.west <= @x_at(place) < bounds.east
    and bounds.south <= @y_at(place) < bounds.north
}

spec fn Block.places_within(self, bounds: Area, count: Int) -> [Int] {
  range_list(0, count).filter(place => @is_within(bounds, place))
}

// Its first `size` places have just the points within the bounds from the first `count` of `whole`.
spec fn Block.has_first(self, size: Int, whole: Block, bounds: Area, count: Int) -> Bool {
  places = whole.places_within(bounds, count)
  size == places.size and size <= block_points and every i, place in places {
    0 <= place < block_points
      and @easts[i] == whole.easts[place]
      and @norths[i] == whole.norths[place]
      and @heights[i] == whole.heights[place]
  }
}
