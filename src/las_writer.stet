// Writes the simplest kind of LAS file, for `plant`.
import ./grid { Point }
import ./las_header {
  bounds_at, first_returns_at, header_bytes, header_bytes_at, min_record_bytes, offsets_at,
  points_start_at, record_bytes_at, scales_at, short_count_at, signature, version_at,
}

// Begins a file of version 1.2 whose points lie between `low` and `high`. They're stored as
// millimeters from `low`.
pub fn new_header(count: u32, low: Point, high: Point) -> List<u8> {
  var bytes = List.filled(header_bytes[2], u8(0))
  bytes[..signature.size].copy_from(signature)
  bytes[version_at..version_at + 2].copy_from([1, 2])
  bytes.store_le16(header_bytes_at, u16(bytes.size))
  bytes.store_le32(points_start_at, u32(bytes.size))
  bytes.store_le16(record_bytes_at, u16(min_record_bytes[0]))
  bytes.store_le32(short_count_at, count)
  bytes.store_le32(first_returns_at, count)
  store_meters(edit bytes[scales_at..], [1, 1, 1])
  store_meters(edit bytes[offsets_at..], [low.x, low.y, 0])
  store_meters(edit bytes[bounds_at..], [
    high.x,
    low.x,
    high.y,
    low.y,
    10 * Int(high.height),
    10 * Int(low.height),
  ])
  bytes
}

fn store_meters(edit bytes: [u8], millimeters: [Int]) {
  for index, length in millimeters { bytes.store_le64(8 * index, (F64(length) / 1000.0).bits()) }
}

// `low` is the one that `new_header` was given.
pub fn new_record(point: Point, low: Point) -> [u8; 20] {
  var record = [u8(0); 20]
  record.store_le32(0, u32(i32(point.x - low.x)))
  record.store_le32(4, u32(i32(point.y - low.y)))
  record.store_le32(8, 10 * u32(point.height))
  record[14] = 0b001_001  // It's return 1 of 1.
  record
}
