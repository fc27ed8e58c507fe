// The header of a LAS file, in versions 1.0 to 1.4.
import ./damage { Damage }

pub const signature = "LASF"

// The size of the header in each minor version, and of a point's record in each format.
pub const header_bytes = [227, 227, 227, 235, 375]
pub const min_record_bytes = [20, 28, 26, 34, 57, 63, 30, 36, 38, 59, 67]

pub const max_header_bytes = header_bytes[4]

// Where the header's fields are.
const encoding_at = 6
pub const version_at = 24
pub const header_bytes_at = 94
pub const points_start_at = 96
const format_at = 104
pub const record_bytes_at = 105
pub const short_count_at = 107
pub const first_returns_at = 111
pub const scales_at = 131
pub const offsets_at = 155
pub const bounds_at = 179
const waveforms_start_at = 227
const extended_records_start_at = 235
const extended_count_at = 243
const long_count_at = 247

const internal_waveforms_flag = 2

pub type RecordBytes = Int where min_record_bytes[0] <= it <= u16.max_value()

// What the file says about itself. las_ending.stet checks that it really has all this.
pub data Header {
  format: u8,
  record_bytes: RecordBytes,
  points_start: Int,
  point_count: u64,

  // For each axis, these turn a record's integer into meters.
  scales: [F64; 3],
  offsets: [F64; 3],

  // The later versions can have other sections after the points. One that's absent starts at 0.
  waveforms_start: u64,
  flags_waveforms: Bool,
  extended_start: u64,
  extended_count: u32,
}

// `bytes` is the file's first `max_header_bytes`, or all of a shorter one.
pub fn Header.parse(bytes: [u8]) -> Header fails Damage {
  (bad_header, cut_short) = (Damage { flaw: :bad_header }, Damage { flaw: :wrong_end })
  [1, minor] = (bytes.slice(version_at, version_at + 2) else fail cut_short) else fail bad_header
  size = header_bytes.get(minor) else fail bad_header
  if bytes.size < size { fail cut_short }

  format = bytes[format_at]
  if format >= 0x80 { fail Damage { flaw: :compressed } }
  shortest = min_record_bytes.get(format) else fail bad_header
  record_bytes = Int(bytes.load_le16(record_bytes_at))
  points_start = Int(bytes.load_le32(points_start_at))
  if record_bytes < shortest or points_start < size { fail bad_header }

  (scales, offsets) = (load_axes(bytes, scales_at), load_axes(bytes, offsets_at))
  if scales.any(scale => scale == 0.0)
      or not (scales.all(F64.is_finite) and offsets.all(F64.is_finite)) {
    fail bad_header
  }

  Header {
    format,
    record_bytes,
    points_start,
    point_count: if minor == 4 {
      bytes.load_le64(long_count_at)
    } else {
      u64(bytes.load_le32(short_count_at))
    },
    scales,
    offsets,
    waveforms_start: if minor >= 3 { bytes.load_le64(waveforms_start_at) } else { 0 },
    flags_waveforms: bytes[encoding_at] & internal_waveforms_flag != 0,
    extended_start: if minor == 4 { bytes.load_le64(extended_records_start_at) } else { 0 },
    extended_count: if minor == 4 { bytes.load_le32(extended_count_at) } else { 0 },
  }
}

fn load_axes(bytes: [u8], at: Int) -> [F64; 3] {
  var numbers = [0.0; 3]
  for axis in 0..3 {
    numbers[axis] = F64.from_bits(bytes.load_le64(at + 8 * axis))
  }

  numbers
}

// Whether the bytes begin with a header that counts some points, even if it's otherwise damaged.
pub fn is_file_with_points(bytes: [u8]) -> Bool {
  if not bytes.starts_with(signature) or bytes.size < header_bytes[0] { return false }
  [1, minor] = bytes[version_at..version_at + 2] else return false
  bytes.load_le32(short_count_at) > 0 or (minor == 4 and bytes.le64(long_count_at) is some(1..))
}
