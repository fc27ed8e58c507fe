// Decodes the points of a LAS file, the usual format for aerial laser scans: versions 1.0 to 1.4,
// without compression.
part proofs/las

import io
import masks
import ./block { Block }
import ./damage { Damage }
import ./echo { Echo, Echoes, nanometers_per_mm }
import ./grid { Point, Reading }
import ./las_ending
import ./las_header { Header, RecordBytes }
import ./places { Doubts, Places, Row, block_points, depth_mm, lanes, square_mm }

const ground_class = 2

// Turns a record's integer into meters.
data Axis { scale: F64, offset: F64 }

pub type Decoder {
  // The range of the file that has the points' records.
  pub readonly start: Int,
  pub readonly end: Int,
  pub readonly record_bytes: RecordBytes,
  format: u8,
  axes: [Axis; 3],
}

// `front` is the start of a file that has `file_size` bytes. There's only ever a Decoder for a file
// whose header and end have both been checked.
pub fn Decoder.new(file: io.File, front: [u8], file_size: Size) -> Decoder {
  header = Header.parse(front)
  Decoder {
    start: header.points_start,
    end: las_ending.check(file, header, file_size),
    record_bytes: header.record_bytes,
    format: header.format,
    axes: [Axis.of(header, 0), Axis.of(header, 1), Axis.of(header, 2)],
  }
}

fn Axis.of(header: Header, index: Int) -> Axis {
  Axis { scale: header.scales[index], offset: header.offsets[index] }
}

inline fn Axis.meters(self, stored: u32) -> F64 { F64(i32.wrap(stored)) * @scale + @offset }

inline fn Axis.millimeters(self, stored: u32) -> F64 {
  (@meters(stored) * 1000.0).round_half_even()
}

// A scale such as 0.0005 gives many ties, which only whole numbers can tell from near misses. The
// two parts are rounded separately, so that a change in one can't affect the other's error.
inline fn Axis.nanometers(self, stored: u32) -> F64 {
  (F64(i32.wrap(stored)) * @scale * 1e9).round_half_even() + (@offset * 1e9).round_half_even()
}

// What records can be decoded into: a Block for heights, or Echoes for elevations.
pub trait FromRecords {
  rulers(self, decoder: Decoder) -> Rulers

  // `number` is that of the first record.
  decode(edit self, decoder: Decoder, records: [u8], number: Int, rulers: Rulers) fails Damage
}

pub Block is FromRecords {
  fn rulers(self, decoder: Decoder) -> Rulers { decoder.rulers(@near, height_range) }

  fn decode(edit self, decoder: Decoder, records: [u8], number: Int, rulers: Rulers) {
    decoder.decode_heights(records, number, rulers, edit self)
  }
}

pub Echoes is FromRecords {
  fn rulers(self, decoder: Decoder) -> Rulers { decoder.rulers(@near, elevation_range) }

  fn decode(edit self, decoder: Decoder, records: [u8], number: Int, rulers: Rulers) {
    decoder.decode_echoes(records, number, rulers, edit self)
  }
}

// Visits the points of the records that begin in the bytes `from..to`, a block at a time. It reads
// about `piece_bytes` at once.
pub inline fn Decoder.each_raw_block<B: FromRecords, E>(
  self,
  file: io.File,
  from: Int,
  to: Int,
  piece_bytes: Int,
  edit buffer: List<u8>,
  edit raw: B,
  visit: fn(B) fails E | Damage | io.Error,
) fails E | Damage | io.Error {
  require @start <= from <= to <= @end

  rulers = raw.rulers(self)
  per_piece = max((piece_bytes / @record_bytes).round_down(lanes), 1)
  end = (to - @start).ceil_div(@record_bytes)
  for first in (from - @start).ceil_div(@record_bytes)..end by per_piece {
    size = min(per_piece, end - first) * @record_bytes
    buffer.grow_to(size, 0)
    if file.read_at(@start + first * @record_bytes, edit buffer[..size]) < size {
      fail file.error(:changed)
    }

    var number = first + 1
    for records in buffer[..size].chunks(block_points * @record_bytes) {
      raw.decode(self, records, number, rulers)
      visit(raw)
      number += block_points
    }
  }
}

// Vectors read the ordinary records, and leave any that's in doubt to `read_point`.
simd fn Decoder.decode_heights(self, records: [u8], number: Int, rulers: Rulers, edit points: Block)
    fails Damage {
  doubts =
    @decode_quickly(records, rulers, edit points.near, stored => @axes[2].millimeters(stored))
  points.settle(doubts, place => @read_point(records[place * @record_bytes..], number + place))
}

simd fn Decoder.decode_echoes(self, records: [u8], number: Int, rulers: Rulers, edit echoes: Echoes)
    fails Damage {
  doubts = @decode_quickly(records, rulers, edit echoes.near, stored => {
    // This is `echo.rounded` in floats, which are exact for any elevation that's in range.
    ((@axes[2].nanometers(stored) + F64(nanometers_per_mm / 2)) / F64(nanometers_per_mm)).floor()
  })

  for place in 0..echoes.near.size {
    echoes.is_ground[place] = @class_of(records[place * @record_bytes..]) == ground_class
  }

  echoes.settle(doubts, place => @read_echo(records[place * @record_bytes..], number + place))
}

// `third_mm` rounds a record's third number, if that takes floats.
inline fn Decoder.decode_quickly(
  self,
  records: [u8],
  rulers: Rulers,
  edit points: Places,
  third_mm: fn(u32) -> F64,
) -> Doubts {
  points.begin(records.size / @record_bytes)
  var doubts = Doubts()
  match rulers.steps {
    // Most scans count in single millimeters, and then nothing has to be multiplied.
    some(steps) if steps.all(axis => axis.step_mm == 1) => @decode_rows(
      records,
      edit points,
      edit doubts,
      (axis, stored) => { Steps { ..steps[axis], step_mm: 1 }.measure(stored) },
    )
    some(steps) =>
      @decode_rows(records, edit points, edit doubts, (axis, stored) => steps[axis].measure(stored))
    none => @decode_rows(records, edit points, edit doubts, (axis, stored) => {
      length = if axis == 2 { third_mm(stored) } else { @axes[axis].millimeters(stored) }
      rulers.ranges[axis].measure(length)
    })
  }

  doubts
}

// `measure` returns a stored number in a block's terms, and whether it's out of range.
inline fn Decoder.decode_rows(
  self,
  records: [u8],
  edit points: Places,
  edit doubts: Doubts,
  measure: fn(Int, u32) -> (u32, Bool),
) {
  stride = @record_bytes
  for row in 0..min(records.size / (lanes * stride), doubts.rows.size) {
    group = records[row * lanes * stride..][..lanes * stride]
    doubts.rows[row] = @decode_row(group, row, edit points, measure)
  }
}

// Returns a bit for each of the row's records that's in doubt.
inline fn Decoder.decode_row(
  self,
  group: [u8],
  row: Size,
  edit points: Places,
  measure: fn(Int, u32) -> (u32, Bool),
) -> u16 {
  require group.size == lanes * @record_bytes, row < block_points / lanes

  claim every k in 0..lanes {
    (at, place) = (k * @record_bytes, row * lanes + k)
    has_bit(result, k)
      or (not @is_rejected(group[at..])
        and measure(0, group.load_le32(at)) == (points.easts[place], false)
        and measure(1, group.load_le32(at + 4)) == (points.norths[place], false)
        and measure(2, group.load_le32(at + 8)) == (points.thirds[place], false))
  }

  [xs, ys, zs, flags] = load_fields(group, @record_bytes, 0)
  marks = @marks_of(group, flags)
  for k in 0..lanes { points.easts[row * lanes + k] = measure(0, xs[k]).0 }
  for k in 0..lanes { points.norths[row * lanes + k] = measure(1, ys[k]).0 }
  for k in 0..lanes { points.thirds[row * lanes + k] = measure(2, zs[k]).0 }
  masks.bitmask_x16(k => {
    may_be_rejected(marks[k]) | measure(0, xs[k]).1 | measure(1, ys[k]).1 | measure(2, zs[k]).1
  })
}

// Each mark has the class in its top byte, and its top bit is set for a withheld point, so that one
// test serves every format. `flags` has each record's bytes 12 to 15, with byte 15 on top.
inline fn Decoder.marks_of(self, group: [u8], flags: Row) -> Row {
  require group.size == lanes * @record_bytes
  proved require every k in 0..lanes { flags[k] == group.load_le32(k * @record_bytes + 12) }

  claim every k in 0..lanes {
    may_be_rejected(result[k]) or not @is_rejected(group[k * @record_bytes..])
  }

  var marks = [u32(0); lanes]
  if @format < 6 {
    // Byte 15 is already laid out that way, with the class in its low five bits. The two bits in
    // between mark synthetic points and key points, which are read like any other.
    for k in 0..lanes { marks[k] = flags[k] & 0x9f00_0000 }
  } else {
    // The class is byte 16, and shifting it to the top drops the bytes after it. Bit 2 of byte 15
    // is for a withheld point. A class from 128 up also sets the top bit, which only puts it in
    // doubt.
    classes = load_fields(group, @record_bytes, 4)[3]
    for k in 0..lanes {
      marks[k] = (classes[k] <<% 24) | ((flags[k] & 0x0400_0000) << 5)
    }
  }

  marks
}

// Returns the four words that begin `offset` bytes into each record, with a row for each word.
inline fn load_fields(group: [u8], stride: RecordBytes, offset: Int) -> [Row; 4] {
  require group.size == lanes * stride, 0 <= offset <= 4

  claim every j in 0..4 {
    every k in 0..lanes { result[j][k] == group.load_le32(k * stride + offset + 4 * j) }
  }

  var loaded = [[u32(0); lanes]; 4], fields = [[u32(0); lanes]; 4]
  for j in 0..4 {
    for k in 0..lanes {
      loaded[j][k] = group.load_le32((k / 4 * 4 + j) * stride + offset + k % 4 * 4)
    }
  }

  for j in 0..4 {
    for k in 0..lanes { fields[j][k] = loaded[k % 4][k / 4 * 4 + j] }
  }

  fields
}

inline fn may_be_rejected(mark: u32) -> Bool { (mark >= 1 << 31) | is_rejected_class(mark >> 24) }

// These are buildings (6), noise such as birds and clouds (7 and 18), wires and pylons (13 to 16),
// and bridges (17).
inline fn is_rejected_class(class: u32) -> Bool {
  claim result == (class is 6 | 7 | 13..=18)

  // A class below a range wraps to a huge number, so a vector tests each range in one comparison.
  (class -% 6 <= 7 - 6) | (class -% 13 <= 18 - 13)
}

// How the three axes are turned into a block's numbers. There are `steps` if each axis counts in
// whole millimeters, as nearly all do, and then it takes no floats.
pub type Rulers { ranges: [Range; 3], steps: [Steps; 3]? }

// Both leave out the limits themselves.
const height_range = Range(-depth_mm, 2 * depth_mm, depth_mm)

const elevation_range = Range {
  origin: -depth_mm,
  low: echo.lowest_mm + 1,
  high: echo.highest_mm - 1,
}

fn Decoder.rulers(self, points: Places, third: Range) -> Rulers {
  ranges = [
    Range(points.west, square_mm, grid.max_coordinate_mm),
    Range(points.south, square_mm, grid.max_coordinate_mm),
    third,
  ]

  steps = match (@axes[0].steps(ranges[0]), @axes[1].steps(ranges[1]), @axes[2].steps(ranges[2])) {
    (some(x), some(y), some(z)) => some([x, y, z])
    else => none
  }

  Rulers { ranges, steps }
}

// The millimeters `low..=high` are stored as their distance from `origin`.
data Range { origin: Int, low: Int, high: Int }
  where -(1 << 41) <= origin <= low
    and -grid.max_coordinate_mm < low
    and high < min(origin + square_mm, grid.max_coordinate_mm)

// It leaves out `limit` itself, since a length that rounds to that may be beyond it.
fn Range.new(origin: Int, size: Int, limit: Int) -> Range {
  Range { origin, low: max(origin, 1 - limit), high: min(origin + size, limit) - 1 }
}

// `length` is a whole number of millimeters.
inline fn Range.measure(self, length: F64) -> (u32, Bool) {
  // At this size, a float's bits count in ones.
  distance = u32.wrap((length - F64(@origin) + F64(1 << 52)).bits())
  (distance, not ((length >= F64(@low)) & (length <= F64(@high))))
}

// The stored numbers from `first` to `first + last_step` are in range, and `step_mm` apart.
data Steps { first: u32, last_step: u32, step_mm: u32, first_distance: u32 }

// Returns none unless integers give just what rounding the floats would, for every stored number.
fn Axis.steps(self, range: Range) -> Steps? {
  claim if result is some(found) {
    every stored: u32 { @is_measured(stored, range, found.measure(stored)) }
  }

  step_mm = try (@scale * 1000.0).round().to_int(1, 1000)
  offset_mm = try (@offset * 1000.0).round().to_int(-grid.max_coordinate_mm, grid.max_coordinate_mm)

  // The floats' own errors add less than 0.002 mm to this.
  drift = (@scale * 1000.0 - F64(step_mm)).abs() * F64(1 << 31)
    + (@offset * 1000.0 - F64(offset_mm)).abs()
  first = max(-((offset_mm - range.low).floor_div(step_mm)), i32.min_value())
  last = min((range.high - offset_mm).floor_div(step_mm), i32.max_value())
  if drift > 0.49 or first > last { return none }

  steps = Steps {
    first: u32.wrap(first),
    last_step: u32(last - first),
    step_mm: u32(step_mm),
    first_distance: u32(first * step_mm + offset_mm - range.origin),
  }

  prove every stored: u32 { @is_measured(stored, range, steps.measure(stored)) } by {
    wrapping_is_harmless(steps, range, first, offset_mm, stored)
    drift_is_harmless(self, step_mm, offset_mm, stored)
  }

  steps
}

inline fn Steps.measure(self, stored: u32) -> (u32, Bool) {
  count = stored -% @first
  (count *% @step_mm +% @first_distance, count > @last_step)
}

// Unless it's in doubt, a distance is in range, and is where the stored number's floats put it.
spec fn Axis.is_measured(self, stored: u32, range: Range, measured: (u32, Bool)) -> Bool {
  (distance, is_in_doubt) = measured
  mm = range.origin + distance
  is_in_doubt or (range.low <= mm <= range.high and @rounds_to(stored, mm))
}

// The floats come so near to `mm` that it's the nearest millimeter, with no tie.
spec fn Axis.rounds_to(self, stored: u32, mm: Int) -> Bool {
  opaque

  -(1 << 42) <= mm <= 1 << 42
    and ((F64(i32.wrap(stored)) * @scale + @offset) * 1000.0 - F64(mm)).abs() <= 0.4999
}

// The plain way to read a record. Returns none if it's rejected.
fn Decoder.read_point(self, record: [u8], number: Int) -> Point? fails Damage {
  if @is_rejected(record) { return none }
  reading = Reading.of(
    @axes[0].meters(record.load_le32(0)),
    @axes[1].meters(record.load_le32(4)),
    @axes[2].meters(record.load_le32(8)),
  ) catch flaw {
    fail Damage { place: :point(number), flaw }
  }

  reading.point()
}

// The same, for a scan of elevations.
fn Decoder.read_echo(self, record: [u8], number: Int) -> Echo? fails Damage {
  if @is_rejected(record) { return none }
  nanometers = @axes[2].nanometers(record.load_le32(8)).to_int()
  Echo.of(
    @axes[0].meters(record.load_le32(0)),
    @axes[1].meters(record.load_le32(4)),
    if nanometers is some(length) { echo.rounded(length) } else { none },
    @class_of(record) == ground_class,
  ) catch flaw {
    fail Damage { place: :point(number), flaw }
  }
}

inline fn Decoder.class_of(self, record: [u8]) -> u8 {
  if @format < 6 { record[15] & 0x1f } else { record[16] }
}

// Whether the surveyor withheld the point, or classed it as noise or as something built.
fn Decoder.is_rejected(self, record: [u8]) -> Bool {
  withheld = record[15] & if @format < 6 { 0x80 } else { 0x04 }
  withheld != 0 or is_rejected_class(@class_of(record))
}
