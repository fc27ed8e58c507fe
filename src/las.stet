// Reads and writes LAS, the usual format for aerial laser scans: versions 1.0 to 1.4, without
// compression.
part proofs/las

import io
import masks
import ./block { Block }
import ./damage { Damage }
import ./echo { Echo, Echoes, nanometers_per_mm }
import ./grid { Point, Reading }
import ./places { Doubts, Places, Row, block_points, depth_mm, lanes, square_mm }

pub const signature = "LASF"

// The size of the header in each minor version, and of a point's record in each format.
const header_bytes = [227, 227, 227, 235, 375]
const min_record_bytes = [20, 28, 26, 34, 57, 63, 30, 36, 38, 59, 67]

pub const max_header_bytes = header_bytes[4]

// Where the header's fields are.
const encoding_at = 6
const version_at = 24
const header_bytes_at = 94
const points_start_at = 96
const format_at = 104
const record_bytes_at = 105
const short_count_at = 107
const first_returns_at = 111
const scales_at = 131
const offsets_at = 155
const bounds_at = 179
const waveforms_start_at = 227
const extended_records_start_at = 235
const extended_count_at = 243
const long_count_at = 247

const internal_waveforms_flag = 2

// An extended record begins with a header of its own, and so do the waveforms.
const extended_header_bytes = 60
const extended_user_at = 2
const extended_length_at = 20

// The records that the standard defines have a user id that begins with this.
const standard_user = "LASF_"

const ground_class = 2

const wrong_end = Damage { flaw: :wrong_end }

// Turns a record's integer into meters.
data Axis { scale: F64, offset: F64 }

type RecordBytes = Int where min_record_bytes[0] <= it <= u16.max_value()

pub type Header {
  // The range of the file that has the points' records.
  pub readonly start: Int,
  pub readonly end: Int,
  pub readonly record_bytes: RecordBytes,
  format: u8,
  axes: [Axis; 3],
}

// `bytes` is the start of a file that has `file_size` bytes.
pub fn Header.parse(bytes: [u8], file_size: Size) -> Header fails Damage {
  bad_header = Damage { flaw: :bad_header }
  [1, minor] = (bytes.slice(version_at, version_at + 2) else fail wrong_end) else fail bad_header
  size = header_bytes.get(minor) else fail bad_header
  if bytes.size < size { fail wrong_end }

  format = bytes[format_at]
  if format >= 0x80 { fail Damage { flaw: :compressed } }
  shortest = min_record_bytes.get(format) else fail bad_header
  record_bytes = Int(bytes.load_le16(record_bytes_at))
  start = Int(bytes.load_le32(points_start_at))
  axes = [parse_axis(bytes, 0), parse_axis(bytes, 1), parse_axis(bytes, 2)]
  if record_bytes < shortest or start < size or not axes.all(Axis.is_usable) { fail bad_header }

  // A count that differs either way means that the writer or a copy was interrupted.
  count = if minor == 4 {
    bytes.load_le64(long_count_at)
  } else {
    u64(bytes.load_le32(short_count_at))
  }

  room = end_of_points(bytes, minor, file_size) - start
  if room < 0 or count != room / record_bytes { fail Damage { flaw: :wrong_count } }
  Header { start, end: start + Int(count) * record_bytes, record_bytes, format, axes }
}

fn parse_axis(bytes: [u8], index: Int) -> Axis {
  Axis {
    scale: F64.from_bits(bytes.load_le64(scales_at + 8 * index)),
    offset: F64.from_bits(bytes.load_le64(offsets_at + 8 * index)),
  }
}

fn Axis.is_usable(self) -> Bool { @scale.is_finite() and @scale != 0.0 and @offset.is_finite() }

inline fn Axis.meters(self, stored: u32) -> F64 { F64(i32.wrap(stored)) * @scale + @offset }

inline fn Axis.millimeters(self, stored: u32) -> F64 {
  (@meters(stored) * 1000.0).round_half_even()
}

// A scale such as 0.0005 gives many ties, which only whole numbers can tell from near misses. The
// two parts are rounded separately, so that a change in one can't affect the other's error.
inline fn Axis.nanometers(self, stored: u32) -> F64 {
  (F64(i32.wrap(stored)) * @scale * 1e9).round_half_even() + (@offset * 1e9).round_half_even()
}

// The later versions can have other sections after the points. One that's absent starts at 0.
fn end_of_points(bytes: [u8], minor: u8, file_size: Size) -> Int {
  var end = u64(file_size)
  for (since, field) in [(3, waveforms_start_at), (4, extended_records_start_at)] {
    if minor >= since and bytes.load_le64(field) != 0 { end = min(end, bytes.load_le64(field)) }
  }

  Int(end)
}

// The file has to end with its last part, or less than a point's record after it. `bytes` and
// `file_size` are those that the header was parsed from.
pub fn Header.check_end(self, file: io.File, bytes: [u8], file_size: Size) {
  minor = bytes[version_at + 1]
  var end = @end
  if minor >= 3 and has_waveforms(file, bytes, file_size) {
    end = @end_of_records(file, bytes.load_le64(waveforms_start_at), 1, file_size)
  }

  if minor == 4 and bytes.load_le32(extended_count_at) > 0 {
    start = bytes.load_le64(extended_records_start_at)
    end = max(end, @end_of_records(file, start, bytes.load_le32(extended_count_at), file_size))
  }

  if file_size - end >= @record_bytes { fail wrong_end }

  // A point's record can be longer than another whole file.
  spare = file.read_exact(end, file_size - end) else fail file.error(:changed)
  for at in 0..spare.size {
    if is_file_with_points(spare[at..]) { fail wrong_end }
  }
}

// A header may give a start for waveforms that the file doesn't have, and LAS 1.4 no longer asks
// for the flag. So without the flag, they only count if there's a record there.
fn has_waveforms(file: io.File, bytes: [u8], file_size: Size) -> Bool {
  start = bytes.load_le64(waveforms_start_at)
  if start == 0 { return false }
  if bytes[encoding_at] & internal_waveforms_flag != 0 { return true }
  start < file_size
    and file.read_exact(Int(start) + extended_user_at, standard_user.size) is some(user)
    and user.starts_with(standard_user)
}

// Returns where a run of extended records ends.
fn Header.end_of_records(self, file: io.File, start: u64, count: u32, file_size: Size) -> Int {
  if not @end <= start <= file_size { fail wrong_end }
  var end = Int(start)
  for _ in 0..count {
    header = file.read_exact(end, extended_header_bytes) else fail wrong_end
    length = header.load_le64(extended_length_at)
    if length > file_size - end - extended_header_bytes { fail wrong_end }
    end += extended_header_bytes + Int(length)
  }

  end
}

fn is_file_with_points(bytes: [u8]) -> Bool {
  if not bytes.starts_with(signature) or bytes.size < header_bytes[0] { return false }
  [1, minor] = bytes[version_at..version_at + 2] else return false
  bytes.load_le32(short_count_at) > 0 or (minor == 4 and bytes.le64(long_count_at) is some(1..))
}

// What records can be decoded into: a Block for heights, or Echoes for elevations.
pub trait FromRecords {
  rulers(self, header: Header) -> Rulers

  // `number` is that of the first record.
  decode(edit self, header: Header, records: [u8], number: Int, rulers: Rulers) fails Damage
}

pub Block is FromRecords {
  fn rulers(self, header: Header) -> Rulers { header.rulers(@near, height_range) }

  fn decode(edit self, header: Header, records: [u8], number: Int, rulers: Rulers) {
    header.decode_heights(records, number, rulers, edit self)
  }
}

pub Echoes is FromRecords {
  fn rulers(self, header: Header) -> Rulers { header.rulers(@near, elevation_range) }

  fn decode(edit self, header: Header, records: [u8], number: Int, rulers: Rulers) {
    header.decode_echoes(records, number, rulers, edit self)
  }
}

// Visits the points of the records that begin in the bytes `from..to`, a block at a time. It reads
// about `piece_bytes` at once.
pub inline fn Header.each_raw_block<B: FromRecords, E>(
  self,
  file: io.File,
  from: Int,
  to: Int,
  piece_bytes: Int,
  edit buffer: List<u8>,
  edit raw: B,
  visit: fn(B) fails E | Damage | io.Error,
) fails E | Damage | io.Error {
  require @start <= from <= to <= @end

  rulers = raw.rulers(self)
  per_piece = max((piece_bytes / @record_bytes).round_down(lanes), 1)
  end = (to - @start).ceil_div(@record_bytes)
  for first in (from - @start).ceil_div(@record_bytes)..end by per_piece {
    size = min(per_piece, end - first) * @record_bytes
    buffer.grow_to(size, 0)
    if file.read_at(@start + first * @record_bytes, edit buffer[..size]) < size {
      fail file.error(:changed)
    }

    var number = first + 1
    for records in buffer[..size].chunks(block_points * @record_bytes) {
      raw.decode(self, records, number, rulers)
      visit(raw)
      number += block_points
    }
  }
}

// Vectors read the ordinary records, and leave any that's in doubt to `read_point`.
simd fn Header.decode_heights(self, records: [u8], number: Int, rulers: Rulers, edit points: Block)
    fails Damage {
  doubts =
    @decode_quickly(records, rulers, edit points.near, stored => @axes[2].millimeters(stored))
  points.settle(doubts, place => @read_point(records[place * @record_bytes..], number + place))
}

simd fn Header.decode_echoes(self, records: [u8], number: Int, rulers: Rulers, edit echoes: Echoes)
    fails Damage {
  doubts = @decode_quickly(records, rulers, edit echoes.near, stored => {
    // This is `echo.rounded` in floats, which are exact for any elevation that's in range.
    ((@axes[2].nanometers(stored) + F64(nanometers_per_mm / 2)) / F64(nanometers_per_mm)).floor()
  })

  for place in 0..echoes.near.size {
    echoes.is_ground[place] = @class_of(records[place * @record_bytes..]) == ground_class
  }

  echoes.settle(doubts, place => @read_echo(records[place * @record_bytes..], number + place))
}

// `third_mm` rounds a record's third number, if that takes floats.
inline fn Header.decode_quickly(
  self,
  records: [u8],
  rulers: Rulers,
  edit points: Places,
  third_mm: fn(u32) -> F64,
) -> Doubts {
  points.begin(records.size / @record_bytes)
  var doubts = Doubts()
  match rulers.steps {
    // Most scans count in single millimeters, and then nothing has to be multiplied.
    some(steps) if steps.all(axis => axis.step_mm == 1) => @decode_rows(
      records,
      edit points,
      edit doubts,
      (axis, stored) => { Steps { ..steps[axis], step_mm: 1 }.measure(stored) },
    )
    some(steps) =>
      @decode_rows(records, edit points, edit doubts, (axis, stored) => steps[axis].measure(stored))
    none => @decode_rows(records, edit points, edit doubts, (axis, stored) => {
      length = if axis == 2 { third_mm(stored) } else { @axes[axis].millimeters(stored) }
      rulers.ranges[axis].measure(length)
    })
  }

  doubts
}

// `measure` returns a stored number in a block's terms, and whether it's out of range.
inline fn Header.decode_rows(
  self,
  records: [u8],
  edit points: Places,
  edit doubts: Doubts,
  measure: fn(Int, u32) -> (u32, Bool),
) {
  stride = @record_bytes
  for row in 0..min(records.size / (lanes * stride), doubts.rows.size) {
    group = records[row * lanes * stride..][..lanes * stride]
    doubts.rows[row] = @decode_row(group, row, edit points, measure)
  }
}

// Returns a bit for each of the row's records that's in doubt.
inline fn Header.decode_row(
  self,
  group: [u8],
  row: Size,
  edit points: Places,
  measure: fn(Int, u32) -> (u32, Bool),
) -> u16 {
  require group.size == lanes * @record_bytes, row < block_points / lanes

  claim every k in 0..lanes {
    (at, place) = (k * @record_bytes, row * lanes + k)
    has_bit(result, k)
      or (not @is_rejected(group[at..])
        and measure(0, group.load_le32(at)) == (points.easts[place], false)
        and measure(1, group.load_le32(at + 4)) == (points.norths[place], false)
        and measure(2, group.load_le32(at + 8)) == (points.thirds[place], false))
  }

  [xs, ys, zs, flags] = load_fields(group, @record_bytes, 0)
  marks = @marks_of(group, flags)
  for k in 0..lanes { points.easts[row * lanes + k] = measure(0, xs[k]).0 }
  for k in 0..lanes { points.norths[row * lanes + k] = measure(1, ys[k]).0 }
  for k in 0..lanes { points.thirds[row * lanes + k] = measure(2, zs[k]).0 }
  masks.bitmask_x16(k => {
    may_be_rejected(marks[k]) | measure(0, xs[k]).1 | measure(1, ys[k]).1 | measure(2, zs[k]).1
  })
}

// Each mark has the class in its top byte, under a bit for a withheld point.
inline fn Header.marks_of(self, group: [u8], flags: Row) -> Row {
  require group.size == lanes * @record_bytes
  proved require every k in 0..lanes { flags[k] == group.load_le32(k * @record_bytes + 12) }

  claim every k in 0..lanes {
    may_be_rejected(result[k]) or not @is_rejected(group[k * @record_bytes..])
  }

  var marks = [u32(0); lanes]
  if @format < 6 {
    for k in 0..lanes { marks[k] = flags[k] & 0x9f00_0000 }
  } else {
    classes = load_fields(group, @record_bytes, 4)[3]
    for k in 0..lanes {
      marks[k] = (classes[k] <<% 24) | ((flags[k] & 0x0400_0000) << 5)
    }
  }

  marks
}

// Returns the four words that begin `offset` bytes into each record, with a row for each word.
inline fn load_fields(group: [u8], stride: RecordBytes, offset: Int) -> [Row; 4] {
  require group.size == lanes * stride, 0 <= offset <= 4

  claim every j in 0..4 {
    every k in 0..lanes { result[j][k] == group.load_le32(k * stride + offset + 4 * j) }
  }

  var loaded = [[u32(0); lanes]; 4], fields = [[u32(0); lanes]; 4]
  for j in 0..4 {
    for k in 0..lanes {
      loaded[j][k] = group.load_le32((k / 4 * 4 + j) * stride + offset + k % 4 * 4)
    }
  }

  for j in 0..4 {
    for k in 0..lanes { fields[j][k] = loaded[k % 4][k / 4 * 4 + j] }
  }

  fields
}

inline fn may_be_rejected(mark: u32) -> Bool { (mark >= 1 << 31) | is_rejected_class(mark >> 24) }

// These are buildings (6), noise such as birds and clouds (7 and 18), wires and pylons (13 to 16),
// and bridges (17).
inline fn is_rejected_class(class: u32) -> Bool {
  claim result == (class is 6 | 7 | 13..=18)

  (class -% 6 <= 7 - 6) | (class -% 13 <= 18 - 13)
}

// How the three axes are turned into a block's numbers. There are `steps` if each axis counts in
// whole millimeters, as nearly all do, and then it takes no floats.
pub type Rulers { ranges: [Range; 3], steps: [Steps; 3]? }

// Both leave out the limits themselves.
const height_range = Range(-depth_mm, 2 * depth_mm, depth_mm)

const elevation_range = Range {
  origin: -depth_mm,
  low: echo.lowest_mm + 1,
  high: echo.highest_mm - 1,
}

fn Header.rulers(self, points: Places, third: Range) -> Rulers {
  ranges = [
    Range(points.west, square_mm, grid.max_coordinate_mm),
    Range(points.south, square_mm, grid.max_coordinate_mm),
    third,
  ]

  steps = match (@axes[0].steps(ranges[0]), @axes[1].steps(ranges[1]), @axes[2].steps(ranges[2])) {
    (some(x), some(y), some(z)) => some([x, y, z])
    else => none
  }

  Rulers { ranges, steps }
}

// The millimeters `low..=high` are stored as their distance from `origin`.
data Range { origin: Int, low: Int, high: Int }
  where -(1 << 41) <= origin <= low
    and -grid.max_coordinate_mm < low
    and high < min(origin + square_mm, grid.max_coordinate_mm)

// It leaves out `limit` itself, since a length that rounds to that may be beyond it.
fn Range.new(origin: Int, size: Int, limit: Int) -> Range {
  Range { origin, low: max(origin, 1 - limit), high: min(origin + size, limit) - 1 }
}

// `length` is a whole number of millimeters.
inline fn Range.measure(self, length: F64) -> (u32, Bool) {
  // At this size, a float's bits count in ones.
  distance = u32.wrap((length - F64(@origin) + F64(1 << 52)).bits())
  (distance, not ((length >= F64(@low)) & (length <= F64(@high))))
}

// The stored numbers from `first` to `first + last_step` are in range, and `step_mm` apart.
data Steps { first: u32, last_step: u32, step_mm: u32, first_distance: u32 }

// Returns none unless integers give just what rounding the floats would, for every stored number.
fn Axis.steps(self, range: Range) -> Steps? {
  claim if result is some(found) {
    every stored: u32 { @is_measured(stored, range, found.measure(stored)) }
  }

  step_mm = try (@scale * 1000.0).round().to_int(1, 1000)
  offset_mm = try (@offset * 1000.0).round().to_int(-grid.max_coordinate_mm, grid.max_coordinate_mm)

  // The floats' own errors add less than 0.002 mm to this.
  drift = (@scale * 1000.0 - F64(step_mm)).abs() * F64(1 << 31)
    + (@offset * 1000.0 - F64(offset_mm)).abs()
  first = max(-((offset_mm - range.low).floor_div(step_mm)), i32.min_value())
  last = min((range.high - offset_mm).floor_div(step_mm), i32.max_value())
  if drift > 0.49 or first > last { return none }

  steps = Steps {
    first: u32.wrap(first),
    last_step: u32(last - first),
    step_mm: u32(step_mm),
    first_distance: u32(first * step_mm + offset_mm - range.origin),
  }

  prove every stored: u32 { @is_measured(stored, range, steps.measure(stored)) } by {
    wrapping_is_harmless(steps, range, first, offset_mm, stored)
    drift_is_harmless(self, step_mm, offset_mm, stored)
  }

  steps
}

inline fn Steps.measure(self, stored: u32) -> (u32, Bool) {
  count = stored -% @first
  (count *% @step_mm +% @first_distance, count > @last_step)
}

// Unless it's in doubt, a distance is in range, and is where the stored number's floats put it.
spec fn Axis.is_measured(self, stored: u32, range: Range, measured: (u32, Bool)) -> Bool {
  (distance, is_in_doubt) = measured
  mm = range.origin + distance
  is_in_doubt or (range.low <= mm <= range.high and @rounds_to(stored, mm))
}

// The floats come so near to `mm` that it's the nearest millimeter, with no tie.
spec fn Axis.rounds_to(self, stored: u32, mm: Int) -> Bool {
  opaque

  -(1 << 42) <= mm <= 1 << 42
    and ((F64(i32.wrap(stored)) * @scale + @offset) * 1000.0 - F64(mm)).abs() <= 0.4999
}

// The plain way to read a record. Returns none if it's rejected.
fn Header.read_point(self, record: [u8], number: Int) -> Point? fails Damage {
  if @is_rejected(record) { return none }
  reading = Reading.of(
    @axes[0].meters(record.load_le32(0)),
    @axes[1].meters(record.load_le32(4)),
    @axes[2].meters(record.load_le32(8)),
  ) catch flaw {
    fail Damage { place: :point(number), flaw }
  }

  reading.point()
}

// The same, for a scan of elevations.
fn Header.read_echo(self, record: [u8], number: Int) -> Echo? fails Damage {
  if @is_rejected(record) { return none }
  nanometers = @axes[2].nanometers(record.load_le32(8)).to_int()
  Echo.of(
    @axes[0].meters(record.load_le32(0)),
    @axes[1].meters(record.load_le32(4)),
    if nanometers is some(length) { echo.rounded(length) } else { none },
    @class_of(record) == ground_class,
  ) catch flaw {
    fail Damage { place: :point(number), flaw }
  }
}

inline fn Header.class_of(self, record: [u8]) -> u8 {
  if @format < 6 { record[15] & 0x1f } else { record[16] }
}

// Whether the surveyor withheld the point, or classed it as noise or as something built.
fn Header.is_rejected(self, record: [u8]) -> Bool {
  withheld = record[15] & if @format < 6 { 0x80 } else { 0x04 }
  withheld != 0 or is_rejected_class(@class_of(record))
}

// Begins a file of version 1.2 whose points lie between `low` and `high`. They're stored as
// millimeters from `low`.
pub fn new_header(count: u32, low: Point, high: Point) -> List<u8> {
  var bytes = List.filled(header_bytes[2], u8(0))
  bytes[..signature.size].copy_from(signature)
  bytes[version_at..version_at + 2].copy_from([1, 2])
  bytes.store_le16(header_bytes_at, u16(bytes.size))
  bytes.store_le32(points_start_at, u32(bytes.size))
  bytes.store_le16(record_bytes_at, u16(min_record_bytes[0]))
  bytes.store_le32(short_count_at, count)
  bytes.store_le32(first_returns_at, count)
  store_meters(edit bytes[scales_at..], [1, 1, 1])
  store_meters(edit bytes[offsets_at..], [low.x, low.y, 0])
  store_meters(edit bytes[bounds_at..], [
    high.x,
    low.x,
    high.y,
    low.y,
    10 * Int(high.height),
    10 * Int(low.height),
  ])
  bytes
}

fn store_meters(edit bytes: [u8], millimeters: [Int]) {
  for index, length in millimeters { bytes.store_le64(8 * index, (F64(length) / 1000.0).bits()) }
}

// `low` is the one that `new_header` was given.
pub fn new_record(point: Point, low: Point) -> [u8; 20] {
  var record = [u8(0); 20]
  record.store_le32(0, u32(i32(point.x - low.x)))
  record.store_le32(4, u32(i32(point.y - low.y)))
  record.store_le32(8, 10 * u32(point.height))
  record[14] = 0b001_001  // It's return 1 of 1.
  record
}
