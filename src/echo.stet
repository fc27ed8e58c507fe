// A point of a scan of elevations, before the ground has been subtracted from it.
import ./block { Block, Doubts, depth_mm }
import ./damage { Flaw }
import ./grid { Coordinate }

pub const lowest_mm = -500_000
pub const highest_mm = 9_000_000

pub const nanometers_per_mm = 1_000_000

const exponent_marks = ascii_set("eE")

// Millimeters above sea level.
pub type Elevation = Int where lowest_mm <= it <= highest_mm

// `is_ground` says whether the surveyor classed it as ground.
pub data Echo { x: Coordinate, y: Coordinate, elevation: Elevation, is_ground: Bool = false }

// `x` and `y` are in meters. An elevation of none is one that's out of range.
pub fn Echo.of(x: F64, y: F64, elevation: Elevation?, is_ground: Bool = false) -> Echo fails Flaw {
  Echo {
    x: grid.coordinate(x) else fail :too_far,
    y: grid.coordinate(y) else fail :too_far,
    elevation: elevation else fail :bad_elevation,
    is_ground,
  }
}

// Lists the echoes of a block whose `heights` have been filled with elevations. Those in doubt are
// what `read_plainly` finds in their places.
pub inline fn list<E>(
  points: Block,
  doubts: Doubts,
  edit echoes: List<Echo>,
  is_ground: fn(Int) -> Bool,
  read_plainly: fn(Int) -> Echo? fails E,
) fails E {
  echoes.clear()
  for place in 0..points.size {
    if not doubts.has(place) {
      echoes.push(Echo {
        x: points.west + points.easts[place],
        y: points.south + points.norths[place],
        elevation: Int(points.heights[place]) - depth_mm,
        is_ground: is_ground(place),
      })
    } else if read_plainly(place) is some(found) {
      echoes.push(found)
    }
  }
}

// These add up as blocks' checksums do.
pub simd fn checksum(echoes: [Echo]) -> u32 {
  var sum: u32 = 0
  for found in echoes {
    third = u32.wrap(2 * found.elevation + Int(found.is_ground))
    sum +%= block.hash(u32.wrap(found.x), u32.wrap(found.y), third)
  }

  sum
}

// Half a millimeter always goes up. If that depended on the number, or on a float's error, then
// raising the whole scan could change a tree's height.
pub fn rounded(nanometers: Int) -> Elevation? {
  if not lowest_mm * nanometers_per_mm <= nanometers <= highest_mm * nanometers_per_mm {
    return none
  }

  (nanometers + nanometers_per_mm / 2).floor_div(nanometers_per_mm)
}

// Rounds by the number's own digits. `meters` is the float that it has been read as.
pub fn parse_elevation(number: [u8], meters: F64) -> Elevation? {
  // Between these two, the exponent can't be much more than the number's length.
  if meters.abs() > 1e5 { return none }
  if meters.abs() < 1e-5 { return 0 }

  digits = number[..number.find_in_or_end(exponent_marks)]
  exponent = if digits.size == number.size {
    0
  } else {
    number[digits.size + 1..].to_int() else panic("it has been read as a float")
  }

  var nanometers = 0, has_more = false, power = digits.find_or_end('.') + exponent + 9
  for byte in digits {
    if byte == '.' { continue }
    power -= 1
    if byte is not '1'..='9' { continue }
    if power >= 0 { nanometers += Int(byte - '0') * 10.pow(power) } else { has_more = true }
  }

  // Every tie and limit is an even number, so an odd one is on the same side of each as the truth.
  size = nanometers | Int(has_more)
  rounded(if meters < 0.0 { -size } else { size })
}
