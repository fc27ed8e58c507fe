// Lays out LAS files by hand, for the tests. It calls none of the program's code.
import ./echo { Echo }
import ./grid { Point }

// The size of a point's record in each format.
pub const standard_record_bytes = [20, 28, 26, 34, 57, 63, 30, 36, 38, 59, 67]

// A class goes wherever the file's format keeps it. Otherwise these are a record's bytes 15 and 16.
pub type Mark = class(u8) | bytes(u8, u8)

pub data Record { stored: [Int; 3], mark: Mark }

// This and the next are for a file that counts in millimeters from the origin.
pub fn Record.of_point(point: Point, class: u8 = 5) -> Record {
  Record { stored: [point.x, point.y, 10 * Int(point.height)], mark: :class(class) }
}

pub fn Record.of_echo(found: Echo) -> Record {
  Record {
    stored: [found.x, found.y, found.elevation],
    mark: :class(if found.is_ground { 2 } else { 5 }),
  }
}

// Its version is 1.`minor`. By default, the records have their format's own size, and come right
// after the header.
pub data LasFile {
  minor: u8 = 4,
  format: u8 = 6,
  record_bytes: Int? = none,
  points_start: Int? = none,
  scales: [F64; 3] = [0.001; 3],
  offsets: [F64; 3] = [0.0; 3],
  records: List<Record>,
}

pub fn LasFile.bytes(self) -> List<u8> {
  header_bytes = [227, 227, 227, 235, 375][@minor]
  record_bytes = @record_bytes else standard_record_bytes[@format]
  var bytes = List.filled(@points_start else header_bytes, u8(0))
  bytes[..4].copy_from("LASF")
  bytes[24..26].copy_from([1, @minor])
  bytes.store_le16(94, u16(header_bytes))
  bytes.store_le32(96, u32(bytes.size))
  bytes[104] = @format
  bytes.store_le16(105, u16(record_bytes))
  bytes.store_le32(if @minor == 4 { 247 } else { 107 }, u32(@records.size))
  for axis in 0..3 {
    bytes.store_le64(131 + 8 * axis, @scales[axis].bits())
    bytes.store_le64(155 + 8 * axis, @offsets[axis].bits())
  }

  for record in @records {
    for number in record.stored { bytes.put_le32(u32.wrap(number)) }
    bytes.extend(match record.mark {
      :class(class) => if @format < 6 { [0, 0, 0, class, 0] } else { [0, 0, 0, 0, class] }
      :bytes(first, second) => [0, 0, 0, first, second]
    })

    bytes.grow_by(record_bytes - 17, 0)
  }

  bytes
}

// Puts records at the end of a file of version 1.4. Its header says where, even if there are none.
pub fn add_extended_records(edit bytes: List<u8>, contents: [List<u8>]) {
  bytes.store_le64(235, u64(bytes.size))
  bytes.store_le32(243, u32(contents.size))
  for payload in contents { add_record(edit bytes, "LASF_Projection", payload) }
}

// The same, for the one record of waveforms that a file of version 1.3 or 1.4 can have.
pub fn add_waveforms(edit bytes: List<u8>, payload: [u8]) {
  bytes[6] |= 2
  bytes.store_le64(227, u64(bytes.size))
  add_record(edit bytes, "LASF_Spec", payload)
}

fn add_record(edit bytes: List<u8>, user: Str, payload: [u8]) {
  var header = [u8(0); 60]
  header[2..][..user.size].copy_from(user)
  header.store_le64(20, u64(payload.size))
  bytes.extend(header)
  bytes.extend(payload)
}
