// A fast path for the lines of a text scan.
//
// A scan's lines come in a few shapes, such as "dddddd.ddd ddddddd.ddd dd.dd". Each shape is worked
// out once. A line is then checked against it and has its digits moved to fixed columns, in a few
// vector instructions, and the numbers of 16 lines are computed side by side.
part proofs/shapes

import masks
import ./echo
import ./fields { blank, count_empty_fields }
import ./places { Doubts, Places, Row, block_points, depth_mm, lanes, square_mm }

// How much of a line a shape can describe. The text has to go on for this long after any line.
pub const shape_bytes = 64

const digit = ascii_set("0123456789")

// A line's digits are laid out as xxxxxxx.xxxxx, yyyyyyy.yyyyy and hhh.hhhhh, without the points.
const whole_columns = [7, 7, 3]
const fraction_columns = 5
const columns = 32

// Digits past the fifth decimal can't change the rounding, unless the fourth and fifth are 50. With
// more than seven, a float's own rounding could.
const max_decimals = 7

// The flags begin with a bit for each number that's negative.
const unreadable: u32 = 8

// An elevation can have a fourth whole digit, for which there's no column. The rest of the flags
// then say where it is in the line, and until it has been fetched, the line counts as unreadable.
const kilometers_shift = 4

// What a line's third number is.
type Third = height | elevation

const slot_bits = 8
const max_clashes = 16

// A line has this shape if each byte, xor its `pattern`, is no more than its `limit`.
data Shape {
  pattern: [u8; shape_bytes] = [0; shape_bytes],
  limits: [u8; shape_bytes] = [0; shape_bytes],

  // Which byte goes in each column.
  sources: [u8; columns] = [0; columns],
  flags: u32 = unreadable,
  size: u32 = 0,
}

// Returns none unless the line begins with three plain decimals, and xyz.stet would accept every
// line that has the same shape and numbers in range.
inline fn Shape.of(line: [u8]) -> Shape? {
  claim if result is some(found) { found.picks_digits() }

  var shape = Shape { flags: 0 }, at = line.skip(0, blank), has_commas = false
  var sources = [-1; columns], column = 0, empty_count = count_empty_fields(line[..at])
  for index, width in whole_columns {
    invariant at >= 0 and (index == 0 or line.skip(0, digit) <= at)
    invariant every source in sources { source <= at }

    is_negative = line.get(at) == '-'
    var start = at + Int(is_negative)
    point = line.skip(start, digit)
    if index == 2 and point - start == width + 1 {
      shape.flags |= u32(start) << kilometers_shift
      start += 1
    }

    end = if line.get(point) == '.' { line.skip(point + 1, digit) } else { point }
    decimals = max(end - point - 1, 0)
    if not 1 <= point - start <= width or end == point + 1 or decimals > max_decimals {
      return none
    }

    shape.flags |= u32(is_negative) << index
    column += width
    for from in start..point { sources[column - (point - from)] = from }
    for place in 0..min(decimals, fraction_columns) { sources[column + place] = point + 1 + place }
    column += fraction_columns

    at = line.skip(end, blank)
    next = try line.get(at)
    if index == 0 { has_commas = next == ',' }
    is_separated = if has_commas {
      next == ','
    } else {
      at > end and (next.is_digit() or next == '-')
    }

    if index < 2 {
      if not is_separated { return none }
      empty_count += count_empty_fields(line[end..at], follows_field: true)
      at = line.skip(at + Int(has_commas), blank)
    } else {
      if next == '\r' { at += 1 }
      if not is_separated and line.get(at) != '\n' { return none }
    }
  }

  if empty_count > 0 and not has_commas { return none }

  shape.size = u32(at + 1)
  shape.limits.fill(255)
  for place, byte in line[..shape.size] {
    invariant place <= shape_bytes and every earlier in 0..place { shape.limits[earlier] <= 9 }

    (shape.pattern[place], shape.limits[place]) = if byte.is_digit() { ('0', 9) } else { (byte, 0) }
  }

  // Whatever isn't a digit becomes a zero, so it can fill the spare columns.
  zero = line.skip(0, digit)
  for place, source in sources {
    shape.sources[place] = u8(if source < 0 { zero } else { source })
  }

  shape
}

type Digit = u8 where it <= 9

pub type Shapes {
  // A cache. With a fixed number of decimals, a line's length is enough to pick its slot. Once
  // shapes have clashed too often that way, it's picked by a hash of where the punctuation is.
  known: List<Shape> = List.filled(1 << slot_bits, Shape {}),
  clashes: Int = 0,

  // The size of the longest shape so far. Bytes after that are left out of the hash.
  reach: u32 = shape_bytes / 2,
  digits: [u8; block_points * columns] = [0; block_points * columns],
  flags: [u32; block_points] = [0; block_points],
  kilometers: [Digit; block_points] = [0; block_points],
}
  claim every value in @digits { value <= 9 }
  claim every shape in @known { shape.picks_digits() }

pub fn Shapes.new() -> Shapes { Shapes {} }

// Fills the places from the lines that begin at `starts`, whose last item is where they end.
// Returns the lines that it leaves to the caller, which include any that has over `max_bytes`.
pub simd fn Shapes.read_heights(
  edit self,
  text: [u8],
  starts: [u32],
  max_bytes: u32,
  edit points: Places,
) -> Doubts {
  @read(text, starts, max_bytes, :height, edit points)
}

// The same, for lines whose third number is an elevation.
pub simd fn Shapes.read_elevations(
  edit self,
  text: [u8],
  starts: [u32],
  max_bytes: u32,
  edit points: Places,
) -> Doubts {
  @read(text, starts, max_bytes, :elevation, edit points)
}

inline fn Shapes.read(
  edit self,
  text: [u8],
  starts: [u32],
  max_bytes: u32,
  third: Third,
  edit points: Places,
) -> Doubts {
  count = starts.size - 1
  var line = 0
  while @line_up_next(text, starts, line) is some((unknown, slot)) {
    line = unknown
    if Shape.of(text[starts[line]..starts[line + 1]].first_items(shape_bytes)) is some(shape) {
      @clashes += Int(replace(edit @known[slot], shape).size > 0)
      @reach = max(@reach, shape.size)
    } else {
      @flags[line] = unreadable
      line += 1
    }
  }

  if third == :elevation { @fetch_kilometers(text, starts[..count]) }
  points.begin(count)
  var doubts = Doubts()
  for row in 0..count / lanes {
    bounds = starts[row * lanes..][..lanes + 1]
    too_long = masks.bitmask_x16(k => bounds[k + 1] -% bounds[k] > max_bytes)
    doubts.rows[row] = @convert(row, third, edit points) | too_long
  }

  doubts
}

inline fn Shapes.fetch_kilometers(edit self, text: [u8], starts: [u32]) {
  for line, start in starts {
    at = @flags[line] >> kilometers_shift
    @kilometers[line] = if at == 0 { 0 } else { text[Int(start) + at] - '0' }
    @flags[line] %= 1 << kilometers_shift
  }
}

inline fn Shapes.kilometers_of(self, line: Int, third: Third) -> u32 {
  if third == :elevation { @kilometers[line] } else { 0 }
}

// Each way of picking a slot gets a loop of its own.
inline fn Shapes.line_up_next(edit self, text: [u8], starts: [u32], first: Size) -> (Size, Size)? {
  if @clashes < max_clashes {
    @line_up(text, starts, first, by_length: true)
  } else {
    @line_up(text, starts, first, by_length: false)
  }
}

// Moves the digits of each line to their columns, beginning with line `first`. If it stops at one
// whose shape isn't known, it returns that line and its slot in the cache.
inline fn Shapes.line_up(
  edit self,
  text: [u8],
  starts: [u32],
  first: Size,
  by_length: Bool,
) -> (Size, Size)? {
  require starts.size <= block_points + 1, text.size >= shape_bytes

  known = @known[..1 << slot_bits]
  (reach, last_start) = (@reach, text.size - shape_bytes)
  for line in first..starts.size - 1 {
    start = Int(starts[line])
    if start > last_start { panic("the text goes on after the last line") }
    var bytes = [u8(0); shape_bytes]
    for k in 0..shape_bytes { bytes[k] = text[start + k] }

    size = starts[line + 1] -% starts[line]
    slot = if by_length { Int(size % (1 << slot_bits)) } else { hash(bytes, min(size, reach)) }
    shape = known[slot]
    for k in 0..shape_bytes { bytes[k] ^= shape.pattern[k] }
    if masks.bitmask_x64(k => bytes[k] > shape.limits[k]) != 0 { return (line, slot) }

    var digits = [u8(0); columns]
    for k in 0..columns { digits[k] = bytes[Int(shape.sources[k] & 63)] }
    for k in 0..columns { @digits[line * columns + k] = digits[k] }
    @flags[line] = shape.flags
  }

  none
}

inline fn hash(bytes: [u8; shape_bytes], size: u32) -> Int {
  punctuation = masks.bitmask_x64(k => bytes[k] < '0') <<% Int((0 -% size) & 63)
  Int((punctuation *% 0x9e37_79b9_7f4a_7c15) >> (64 - slot_bits))
}

// Each group of four digits becomes one number. In the last group of x, y and the height, the two
// digits that only round are kept apart, in the low seven bits.
const pair_weights: [i16; 16] = [100, 1, 100, 1, 128, 1, 100, 1, 100, 1, 128, 1, 100, 1, 128, 1]

// Computes the points of one row of lines. A number is taken modulo 2^32, and it's checked by its
// kilometers that that loses nothing.
inline fn Shapes.convert(self, row: Size, third: Third, edit points: Places) -> u16 {
  require row < block_points / lanes

  claim every k in 0..lanes {
    has_bit(result, k) or @is_converted(row * lanes + k, third, points)
  }

  groups = @group_digits(row)
  (west, south, at) = (u32.wrap(points.west), u32.wrap(points.south), row * lanes)
  (west_km, south_km) = (first_km(points.west), first_km(points.south))
  var flags = [u32(0); lanes], xs = [u32(0); lanes], ys = [u32(0); lanes], heights = [u32(0); lanes]
  for k in 0..lanes {
    flags[k] = @flags[at + k]
    xs[k] = groups[0][k] *% 1_000_000 +% millimeters(groups[1][k], groups[2][k])
    ys[k] = groups[3][k] *% 1_000_000 +% millimeters(groups[4][k], groups[5][k])
    heights[k] =
      @kilometers_of(at + k, third) *% 1_000_000 +% millimeters(groups[6][k], groups[7][k])
  }

  for k in 0..lanes { points.easts[at + k] = signed(xs[k], flags[k] & 1) -% west }
  for k in 0..lanes { points.norths[at + k] = signed(ys[k], flags[k] & 2) -% south }
  for k in 0..lanes {
    points.thirds[at + k] = signed(heights[k], flags[k] & 4) +% depth_mm
  }

  prove every k in 0..lanes {
    is_in_doubt(groups, k, flags[k], heights[k], third, west_km, south_km)
      or @is_converted(at + k, third, points)
  } by {
    line_is_exact(self, third, points, at + k, groups, k)
  }

  masks.bitmask_x16(k => is_in_doubt(groups, k, flags[k], heights[k], third, west_km, south_km))
}

inline fn is_in_doubt(
  groups: [Row; 8],
  k: masks.Lane16,
  flags: u32,
  height: u32,
  third: Third,
  west_km: u32,
  south_km: u32,
) -> Bool {
  (flags >= unreadable)
    | (signed(groups[0][k], flags & 1) -% west_km > square_km)
    | (signed(groups[3][k], flags & 2) -% south_km > square_km)
    | (height >= limit_mm(third, flags & 4))
    | is_tie(groups[2][k])
    | is_tie(groups[5][k])
    | is_tie(groups[7][k])
}

// How far the third number can be from zero.
inline fn limit_mm(third: Third, minus: u32) -> u32 {
  if third == :height { depth_mm } else if minus != 0 { -echo.lowest_mm } else { echo.highest_mm }
}

// Returns a row for each of a line's eight groups of digits.
inline fn Shapes.group_digits(self, row: Size) -> [Row; 8] {
  require row < block_points / lanes

  claim every j in 0..8 {
    every k in 0..lanes {
      result[j][k] == group_of(@digits, (row * lanes + k) * columns + 4 * j)
    }
  }

  var by_line = [[u32(0); lanes]; 8]
  for j in 0..8 {
    invariant every i in 0..j {
      every k in 0..lanes {
        by_line[i][k] == group_of(@digits, row * lanes * columns + 64 * i + 4 * k)
      }
    }

    var pairs = [i16(0); 32]
    for k in 0..32 {
      pairs[k] = pair_at(@digits, row * lanes * columns + 64 * j + 2 * k)
    }

    for k in 0..lanes {
      invariant every n in 0..k {
        by_line[j][n] == group_of(@digits, row * lanes * columns + 64 * j + 4 * n)
      }

      by_line[j][k] = u32.wrap(
        i32(pairs[2 * k]) * i32(pair_weights[2 * k % 16])
          + i32(pairs[2 * k + 1]) * i32(pair_weights[2 * k % 16 + 1])
      )
    }
  }

  transposed(by_line)
}

// `by_line` has two lines in each row.
inline fn transposed(by_line: [Row; 8]) -> [Row; 8] {
  claim every j in 0..8 {
    every k in 0..lanes { result[j][k] == by_line[k / 2][k % 2 * 8 + j] }
  }

  var groups = [[u32(0); lanes]; 8]
  for j in 0..8 {
    for k in 0..lanes { groups[j][k] = by_line[k / 2][k % 2 * 8 + j] }
  }

  groups
}

inline fn pair_at(digits: [u8; block_points * columns], at: Size) -> i16 {
  require at + 2 <= digits.size
  proved require digits[at] <= 9 and digits[at + 1] <= 9

  claim result == two_digits(digits, at)

  i16((digits.load_le16(at) *% 0x0a01) >> 8)
}

// A coordinate is surely in a block's square if its kilometers are in this range.
const square_km = u32(square_mm / 1_000_000 - 4)

inline fn first_km(corner_mm: Int) -> u32 { u32.wrap(corner_mm.floor_div(1_000_000) + 2) }

inline fn millimeters(decimeters: u32, rest: u32) -> u32 {
  decimeters *% 100 +% ((rest +% (128 - 51)) >> 7)
}

inline fn is_tie(rest: u32) -> Bool { rest & 127 == 50 }

inline fn signed(size: u32, minus: u32) -> u32 {
  if minus != 0 { 0 -% size } else { size }
}

// Whatever line matches the shape, each of its columns gets a number from 0 to 9.
spec fn Shape.picks_digits(self) -> Bool {
  every source in @sources { source < shape_bytes and @limits[source] <= 9 }
}

// The line's place in the block has its three numbers, each rounded to the nearest millimeter with
// no tie, and they're in range.
spec fn Shapes.is_converted(self, line: Int, third: Third, points: Places) -> Bool {
  opaque

  require 0 <= line < block_points

  (at, flags) = (line * columns, @flags[line])
  kilometers = if third == :elevation { Int(@kilometers[line]) } else { 0 }
  mm = points.thirds[line] - depth_mm
  flags < unreadable
    and is_nearest(points.x_at(line), twelve_digits(@digits, at), flags & 1 != 0)
    and is_nearest(points.y_at(line), twelve_digits(@digits, at + 12), flags & 2 != 0)
    and is_nearest(mm, 100_000_000 * kilometers + eight_digits(@digits, at + 24), flags & 4 != 0)
    and max(points.easts[line], points.norths[line]) < square_mm
    and is_inside_range(mm, third)
}

spec fn is_inside_range(mm: Int, third: Third) -> Bool {
  if third == :height { -600_000 < mm < 600_000 } else { -500_000 < mm < 9_000_000 }
}

// `size` is in hundredths of a millimeter.
spec fn is_nearest(mm: Int, size: Int, is_negative: Bool) -> Bool {
  -50 < 100 * mm - (if is_negative { -size } else { size }) < 50
}

spec fn twelve_digits(digits: [u8], at: Int) -> Int {
  require 0 <= at <= digits.size - 12

  10_000 * eight_digits(digits, at) + 100 * two_digits(digits, at + 8) + two_digits(digits, at + 10)
}

spec fn eight_digits(digits: [u8], at: Int) -> Int {
  require 0 <= at <= digits.size - 8

  1_000_000 * two_digits(digits, at)
    + 10_000 * two_digits(digits, at + 2)
    + 100 * two_digits(digits, at + 4)
    + two_digits(digits, at + 6)
}

spec fn two_digits(digits: [u8], at: Int) -> Int {
  require 0 <= at <= digits.size - 2

  10 * digits[at] + digits[at + 1]
}
