// Reads and writes LAS, the usual format for aerial laser scans: versions 1.0 to 1.4, without
// compression.
import io
import ./damage { Damage }
import ./grid { Point, Reading }

pub const signature = "LASF"

// The size of the header in each minor version, and of a point's record in each format.
const header_bytes = [227, 227, 227, 235, 375]
const min_record_bytes = [20, 28, 26, 34, 57, 63, 30, 36, 38, 59, 67]

pub const max_header_bytes = header_bytes[4]

// Where the header's fields are.
const version_at = 24
const header_bytes_at = 94
const points_start_at = 96
const format_at = 104
const record_bytes_at = 105
const short_count_at = 107
const first_returns_at = 111
const scales_at = 131
const offsets_at = 155
const bounds_at = 179
const waveforms_start_at = 227
const extended_records_start_at = 235
const long_count_at = 247

const low_noise_class = 7
const high_noise_class = 18

// Turns a record's integer into meters.
data Axis { scale: F64, offset: F64 }

pub type Header {
  // The range of the file that has the points' records.
  pub readonly start: Int,
  pub readonly end: Int,
  pub readonly record_bytes: Int,
  format: u8,
  axes: [Axis; 3],
}

// `bytes` is the start of a file that has `file_size` bytes.
pub fn Header.parse(bytes: [u8], file_size: Size) -> Header fails Damage {
  bad_header = Damage { flaw: :bad_header }
  [1, minor] = bytes.slice(version_at, version_at + 2) else fail bad_header
  size = header_bytes.get(minor) else fail bad_header
  if bytes.size < size { fail bad_header }

  format = bytes[format_at]
  if format >= 0x80 { fail Damage { flaw: :compressed } }
  shortest = min_record_bytes.get(format) else fail bad_header
  record_bytes = Int(bytes.load_le16(record_bytes_at))
  start = Int(bytes.load_le32(points_start_at))
  axes = [parse_axis(bytes, 0), parse_axis(bytes, 1), parse_axis(bytes, 2)]
  if record_bytes < shortest or start < size or not axes.all(Axis.is_usable) { fail bad_header }

  // A count that differs either way means that the writer or a copy was interrupted.
  count = if minor == 4 {
    bytes.load_le64(long_count_at)
  } else {
    u64(bytes.load_le32(short_count_at))
  }

  room = end_of_points(bytes, minor, file_size) - start
  if room < 0 or count != room / record_bytes { fail Damage { flaw: :wrong_count } }
  Header { start, end: start + Int(count) * record_bytes, record_bytes, format, axes }
}

fn parse_axis(bytes: [u8], index: Int) -> Axis {
  Axis {
    scale: F64.from_bits(bytes.load_le64(scales_at + 8 * index)),
    offset: F64.from_bits(bytes.load_le64(offsets_at + 8 * index)),
  }
}

fn Axis.is_usable(self) -> Bool { @scale.is_finite() and @scale != 0.0 and @offset.is_finite() }

inline fn Axis.meters(self, stored: u32) -> F64 { F64(i32.wrap(stored)) * @scale + @offset }

// The later versions can have other sections after the points. One that's absent starts at 0.
fn end_of_points(bytes: [u8], minor: u8, file_size: Size) -> Int {
  var end = u64(file_size)
  for (since, field) in [(3, waveforms_start_at), (4, extended_records_start_at)] {
    if minor >= since and bytes.load_le64(field) != 0 { end = min(end, bytes.load_le64(field)) }
  }

  Int(end)
}

// Visits the point of each record that begins in the bytes `from..to`, unless it's marked as bad.
pub inline fn Header.each_point<E>(
  self,
  file: io.File,
  from: Int,
  to: Int,
  edit buffer: List<u8>,
  visit: fn(Reading) fails E | Damage | io.Error,
) fails E | Damage | io.Error {
  require @start <= from <= to <= @end

  first = (from - @start).ceil_div(@record_bytes)
  count = (to - @start).ceil_div(@record_bytes) - first
  size = count * @record_bytes
  buffer.grow_to(size, 0)
  if file.read_at(@start + first * @record_bytes, edit buffer[..size]) < size {
    fail file.error(:changed)
  }

  for index in 0..count {
    record = buffer[index * @record_bytes..][..min_record_bytes[0]]
    if @is_rejected(record) { continue }
    point = Reading.of(
      @axes[0].meters(record.load_le32(0)),
      @axes[1].meters(record.load_le32(4)),
      @axes[2].meters(record.load_le32(8)),
    ) else fail Damage { place: :point(first + index + 1), flaw: :out_of_range }

    visit(point)
  }
}

// Whether the surveyor withheld the point, or classed it as noise, such as a bird or a cloud.
inline fn Header.is_rejected(self, record: [u8]) -> Bool {
  (class, withheld) = if @format < 6 {
    (record[15] & 0x1f, record[15] & 0x80)
  } else {
    (record[16], record[15] & 0x04)
  }

  withheld != 0 or class == low_noise_class or class == high_noise_class
}

// Begins a file of version 1.2 whose points lie between `low` and `high`. They're stored as
// millimeters from `low`.
pub fn new_header(count: u32, low: Point, high: Point) -> List<u8> {
  var bytes = List.filled(header_bytes[2], u8(0))
  bytes[..signature.size].copy_from(signature)
  bytes[version_at..version_at + 2].copy_from([1, 2])
  bytes.store_le16(header_bytes_at, u16(bytes.size))
  bytes.store_le32(points_start_at, u32(bytes.size))
  bytes.store_le16(record_bytes_at, u16(min_record_bytes[0]))
  bytes.store_le32(short_count_at, count)
  bytes.store_le32(first_returns_at, count)
  store_meters(edit bytes[scales_at..], [1, 1, 1])
  store_meters(edit bytes[offsets_at..], [low.x, low.y, 0])
  store_meters(edit bytes[bounds_at..], [
    high.x,
    low.x,
    high.y,
    low.y,
    10 * Int(high.height),
    10 * Int(low.height),
  ])
  bytes
}

fn store_meters(edit bytes: [u8], millimeters: [Int]) {
  for index, length in millimeters { bytes.store_le64(8 * index, (F64(length) / 1000.0).bits()) }
}

// `low` is the one that `new_header` was given.
pub fn new_record(point: Point, low: Point) -> [u8; 20] {
  var record = [u8(0); 20]
  record.store_le32(0, u32(i32(point.x - low.x)))
  record.store_le32(4, u32(i32(point.y - low.y)))
  record.store_le32(8, 10 * u32(point.height))
  record[14] = 0b001_001  // It's return 1 of 1.
  record
}
