// A few hundred of the scan's points, with their heights above the ground.
import ./area { Bounds }
import ./grid { Point }
import ./places { Doubts, Places, absent, block_points, depth_mm, hash }

// A scan of heights nearly always has some points that are lower than this, such as on the ground.
const low_cm = 200

// The `far` points are those outside the square of `near`.
pub data Block { near: Places, far: List<Point> = [] }

pub fn Block.new(center: Point) -> Block { Block { near: Places(center) } }

// Once vectors have filled `near`, this fills the places that are in doubt with what `read_plainly`
// finds in them.
pub inline fn Block.settle<E>(edit self, doubts: Doubts, read_plainly: fn(Int) -> Point? fails E)
    fails E {
  @far.clear()
  doubts.each(@near.size, place => {
    @near.clear(place)
    point = read_plainly(place) else return
    if not @near.put(place, point.x, point.y, 10 * Int(point.height)) { @far.push(point) }
  })
}

pub fn Block.get(self, place: Int) -> Point? {
  claim (result is none) == (@near.easts[place] == absent)
  claim if result is some(point) {
    point.x == @near.x_at(place)
      and point.y == @near.y_at(place)
      and point.height == @height_at(place)
  }

  if @near.easts[place] == absent { return none }
  height = u16(centimeters(@near.thirds[place]))
  Point { x: @near.west + @near.easts[place], y: @near.south + @near.norths[place], height }
}

pub fn Block.points(self) -> List<Point> {
  List.filled_by(@near.size, place => place).filter_map(place => @get(place)) + @far
}

pub fn Block.count(self) -> Int { @near.count() + @far.size }

pub simd fn Block.has_low_point(self) -> Bool {
  claim result
    == ((any place in 0..@near.size { @near.easts[place] != absent and @height_at(place) < 200 })
      or any point in @far { point.height < 200 })

  var lowest = u32.max_value()
  for place in 0..@near.size {
    lowest =
      min(lowest, if @near.easts[place] == absent { u32.max_value() } else { @near.thirds[place] })
  }

  centimeters(lowest) < low_cm or @far.any(point => point.height < low_cm)
}

// Fills `kept` with the points that are within the bounds.
pub fn Block.crop(self, bounds: Bounds, edit kept: Block) {
  claim kept.near.is_crop_of(@near, bounds)
  claim kept.far == @far.filter(
    point => bounds.west <= point.x < bounds.east and bounds.south <= point.y < bounds.north
  )

  @near.crop(bounds, edit kept.near)
  kept.far.clear()
  for point in @far {
    if bounds.has(point.x, point.y) { kept.far.push(point) }
  }
}

// The blocks' checksums add up, with wrapping, to one that doesn't depend on the points' order or
// on where the scan was cut.
pub simd fn Block.checksum(self) -> u32 {
  var sum: u32 = 0
  for place in 0..@near.size {
    mixed = hash(@near.easts[place], @near.norths[place], centimeters(@near.thirds[place]))
    sum +%= if @near.easts[place] == absent { 0 } else { mixed }
  }

  for point in @far {
    sum +%= hash(u32.wrap(point.x), u32.wrap(point.y), point.height)
  }

  sum
}

// Rounds one of `near.thirds` as `Reading.point` does. Its subtraction can't wrap.
pub inline fn centimeters(height: u32) -> u32 { (max(height, depth_mm) -% (depth_mm - 5)) / 10 }

pub spec fn Block.height_at(self, place: Int) -> Int {
  require 0 <= place < block_points

  (max(@near.thirds[place] - depth_mm, 0) + 5) / 10
}
