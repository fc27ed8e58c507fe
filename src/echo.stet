// A point of a scan of elevations, before the ground has been subtracted from it.
import ./damage { Flaw }
import ./grid { Coordinate, Point }
import ./places { Doubts, Places, absent, block_points, depth_mm, hash }

pub const lowest_mm = -500_000
pub const highest_mm = 9_000_000

pub const nanometers_per_mm = 1_000_000

const exponent_marks = ascii_set("eE")

// Millimeters above sea level.
pub type Elevation = Int where lowest_mm <= it <= highest_mm

// `is_ground` says whether the surveyor classed it as ground.
pub data Echo { x: Coordinate, y: Coordinate, elevation: Elevation, is_ground: Bool = false }

// `x` and `y` are in meters. An elevation of none is one that's out of range.
pub fn Echo.of(x: F64, y: F64, elevation: Elevation?, is_ground: Bool = false) -> Echo fails Flaw {
  Echo {
    x: grid.coordinate(x) else fail :too_far,
    y: grid.coordinate(y) else fail :too_far,
    elevation: elevation else fail :bad_elevation,
    is_ground,
  }
}

// A block of echoes. The `far` ones are those outside the square of `near`.
pub data Echoes {
  near: Places,
  is_ground: [Bool; block_points] = [false; block_points],
  far: List<Echo> = [],
}

pub fn Echoes.new(center: Point) -> Echoes { Echoes { near: Places(center) } }

// Once vectors have filled `near`, this fills the places that are in doubt with what `read_plainly`
// finds in them.
pub inline fn Echoes.settle<E>(edit self, doubts: Doubts, read_plainly: fn(Int) -> Echo? fails E)
    fails E {
  @far.clear()
  doubts.each(@near.size, place => {
    @near.clear(place)
    found = read_plainly(place) else return
    @is_ground[place] = found.is_ground
    if not @near.put(place, found.x, found.y, found.elevation) { @far.push(found) }
  })
}

pub fn Echoes.get(self, place: Int) -> Echo? {
  if @near.easts[place] == absent { return none }
  Echo {
    x: @near.west + @near.easts[place],
    y: @near.south + @near.norths[place],
    elevation: @elevation_at(place),
    is_ground: @is_ground[place],
  }
}

// The place mustn't be absent.
pub inline fn Echoes.elevation_at(self, place: Int) -> Elevation {
  Int(@near.thirds[place]) - depth_mm
}

pub fn Echoes.list(self) -> List<Echo> {
  List.filled_by(@near.size, place => place).filter_map(place => @get(place)) + @far
}

pub fn Echoes.count(self) -> Int { @near.count() + @far.size }

// These add up as blocks' checksums do.
pub simd fn Echoes.checksum(self) -> u32 {
  var sum: u32 = 0
  for place in 0..@near.size {
    third = 2 *% @near.thirds[place] +% u32(@is_ground[place])
    mixed = hash(@near.easts[place], @near.norths[place], third)
    sum +%= if @near.easts[place] == absent { 0 } else { mixed }
  }

  for found in @far {
    third = u32.wrap(2 * found.elevation + Int(found.is_ground))
    sum +%= hash(u32.wrap(found.x), u32.wrap(found.y), third)
  }

  sum
}

// Half a millimeter always goes up. If that depended on the number, or on a float's error, then
// raising the whole scan could change a tree's height.
pub fn rounded(nanometers: Int) -> Elevation? {
  claim (result is not none) == (-500_000_000_000 <= nanometers <= 9_000_000_000_000)
  claim if result is some(mm) { -500_000 <= nanometers - 1_000_000 * mm < 500_000 }

  if not lowest_mm * nanometers_per_mm <= nanometers <= highest_mm * nanometers_per_mm {
    return none
  }

  (nanometers + nanometers_per_mm / 2).floor_div(nanometers_per_mm)
}

pub proof fn raising_does_not_change_the_rounding(nanometers: Int, raised: Int, rise_mm: Int) {
  require raised == nanometers + 1_000_000 * rise_mm

  claim if rounded(nanometers) is some(before) and rounded(raised) is some(after) {
    after == before + rise_mm
  }
}

// Rounds by the number's own digits. `meters` is the float that it has been read as.
pub fn parse_elevation(number: [u8], meters: F64) -> Elevation? {
  // Between these two, the exponent can't be much more than the number's length.
  if meters.abs() > 1e5 { return none }
  if meters.abs() < 1e-5 { return 0 }

  digits = number[..number.find_in_or_end(exponent_marks)]
  exponent = if digits.size == number.size {
    0
  } else {
    number[digits.size + 1..].to_int() else panic("it has been read as a float")
  }

  var nanometers = 0, has_more = false, power = digits.find_or_end('.') + exponent + 9
  for byte in digits {
    if byte == '.' { continue }
    power -= 1
    if byte is not '1'..='9' { continue }
    if power >= 0 { nanometers += Int(byte - '0') * 10.pow(power) } else { has_more = true }
  }

  // Every tie and limit is an even number, so an odd one is on the same side of each as the truth.
  size = nanometers | Int(has_more)
  rounded(if meters < 0.0 { -size } else { size })
}
