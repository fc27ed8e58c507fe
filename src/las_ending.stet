// Checks that a LAS file ends where its header says, and so hasn't been cut or joined to another.
import io
import ./damage { Damage }
import ./las_header { Header, is_file_with_points }

// An extended record begins with a header of its own, and so do the waveforms.
const extended_header_bytes = 60
const extended_user_at = 2
const extended_length_at = 20

// The records that the standard defines have a user id that begins with this.
const standard_user = "LASF_"

const wrong_end = Damage { flaw: :wrong_end }

// Returns where the points' records end. It fails unless they're all there, and the file ends with
// its last part, or less than a point's record after it.
pub fn check(file: io.File, header: Header, file_size: Size) -> Int {
  // A count that differs either way means that the writer or a copy was interrupted.
  room = next_section(header, file_size) - header.points_start
  if room < 0 or header.point_count != room / header.record_bytes {
    fail Damage { flaw: :wrong_count }
  }

  points_end = header.points_start + Int(header.point_count) * header.record_bytes
  var end = points_end
  for (start, count) in [
    (header.waveforms_start, u32(has_waveforms(file, header, file_size))),
    (header.extended_start, header.extended_count),
  ] {
    if count == 0 { continue }
    if not points_end <= start <= file_size { fail wrong_end }
    end = max(end, end_of_records(file, Int(start), count, file_size))
  }

  if file_size - end >= header.record_bytes { fail wrong_end }

  // A point's record can be longer than another whole file.
  spare = file.read_exact(end, file_size - end) else fail file.error(:changed)
  for at in 0..spare.size {
    if is_file_with_points(spare[at..]) { fail wrong_end }
  }

  points_end
}

// Returns where the first section after the points starts, or the file's end if that's sooner.
fn next_section(header: Header, file_size: Size) -> Int {
  var next = u64(file_size)
  for start in [header.waveforms_start, header.extended_start] {
    if start != 0 { next = min(next, start) }
  }

  Int(next)
}

// A header may give a start for waveforms that the file doesn't have, and LAS 1.4 no longer asks
// for the flag. So without the flag, they only count if there's a record there.
fn has_waveforms(file: io.File, header: Header, file_size: Size) -> Bool {
  start = header.waveforms_start
  if start == 0 { return false }
  if header.flags_waveforms { return true }
  start < file_size
    and file.read_exact(Int(start) + extended_user_at, standard_user.size) is some(user)
    and user.starts_with(standard_user)
}

// Returns where a run of extended records ends.
fn end_of_records(file: io.File, start: Int, count: u32, file_size: Size) -> Int {
  var end = start
  for _ in 0..count {
    header = file.read_exact(end, extended_header_bytes) else fail wrong_end
    length = header.load_le64(extended_length_at)
    if length > file_size - end - extended_header_bytes { fail wrong_end }
    end += extended_header_bytes + Int(length)
  }

  end
}
