import random
import system { FakeDisk }
import ./echo { Echo }
import ./fixtures
import ./las_files { LasFile, Record }

with Fs, Disk, FileInfo, FileControl = FakeDisk.new()

fn read_in_pieces(contents: [u8], piece: Int = 1000) -> List<Point> {
  Fs.files["scan"] = copy contents
  file = io.open("scan")
  scan = Scan(file)
  var reader = Reader(scan.center(), 70), points = List<Point>()
  for from in scan.start..scan.end by piece {
    _ = scan.each_block(
      from,
      min(from + piece, scan.end),
      edit reader,
      found => points.append(found.points()),
    )
  }

  points
}

fn read_echoes(contents: [u8], piece: Int = 1000) -> List<Echo> {
  Fs.files["scan"] = copy contents
  file = io.open("scan")
  scan = Scan(file)
  var reader = Reader(point_number(0), 999), echoes = List<Echo>()
  for from in scan.start..scan.end by piece {
    _ = scan.each_raw_block(
      from,
      min(from + piece, scan.end),
      edit reader,
      (found: Echoes) => echoes.append(found.list()),
    )
  }

  echoes
}

// A LAS file with odd scales and a gap after its header. Each of `marks` is bytes 15 and 16 of a
// record, and record number n is n meters east of the first.
fn numbered(minor: u8, format: u8, record_bytes: Int, marks: [(u8, u8)]) -> LasFile {
  LasFile {
    minor,
    format,
    record_bytes,
    points_start: 400,
    scales: [0.01, 0.001, 0.1],
    offsets: [500_000.0, 6_700_000.0, 1.0],
    records: List.filled_by(marks.size, index => Record {
      stored: [100 * index, -1500, 204],
      mark: :bytes(marks[index].0, marks[index].1),
    }),
  }
}

fn point_number(index: Int) -> Point {
  Point { x: 500_000_000 + 1000 * index, y: 6_699_998_500, height: 2140 }
}

fn echo_number(index: Int, is_ground: Bool = false) -> Echo {
  Echo { x: 500_000_000 + 1000 * index, y: 6_699_998_500, elevation: 21_400, is_ground }
}

// Each of the file's records has this elevation.
fn las_at(stored: Int, scale: F64, offset: F64) -> List<u8> {
  var file = numbered(2, 0, 20, List.filled(17, (u8(0), u8(0))))
  (file.scales[2], file.offsets[2]) = (scale, offset)
  for edit record in file.records { record.stored[2] = stored }
  file.bytes()
}

fn read_with_byte(at: Int, value: u8) -> List<Point> {
  var bytes = numbered(2, 0, 20, [(0, 0), (0, 0)]).bytes()
  bytes[at] = value
  read_in_pieces(bytes)
}

data Drawn { bytes: List<u8>, points: List<Point>, record_bytes: Int }

// Returns a whole LAS file, with any sections after its points that its version allows. A point's
// record may be longer than another whole file.
fn any_las(edit rng: random.Rng, least_points: Int) -> Drawn {
  minor = u8([0, 1, 2, 3, 3, 4, 4, 4][rng.below(8)])
  format = u8(rng.below([2, 2, 4, 6, 11][minor]))
  extra_bytes = [0, 0, 3, 600][rng.below(4)]
  record_bytes = las_files.standard_record_bytes[format] + extra_bytes
  points =
    List.filled_by(rng.between(least_points, 3), point_number).map(point => Point { ..point, y: 0 })
  var bytes = LasFile {
    minor,
    format,
    record_bytes,
    records: points.map(point => Record.of_point(point)),
  }.bytes()

  bytes.grow_by([0, 0, rng.below(record_bytes)][rng.below(3)], 0)

  // A record can hold anything, even another LAS file.
  payloads = List.filled_by(3, _ => {
    [
      [],
      List.filled(rng.below(90), u8(rng.below(256))),
      LasFile { records: [Record.of_point(fixtures.origin)] }.bytes(),
    ][rng.below(3)]
  })

  (has_waveforms, has_extended) =
    (minor >= 3 and rng.below(2) == 0, minor == 4 and rng.below(4) > 0)
  (is_waveforms_first, extended) = (rng.below(2) == 0, payloads[..rng.below(3)])
  if has_waveforms and is_waveforms_first { las_files.add_waveforms(edit bytes, payloads[2]) }
  if has_extended { las_files.add_extended_records(edit bytes, extended) }
  if has_waveforms and not is_waveforms_first {
    las_files.add_waveforms(edit bytes, payloads[2])

    // They may count as the last of the extended records.
    if has_extended and rng.below(2) == 0 { bytes.store_le32(243, u32(extended.size + 1)) }
  }

  if not has_waveforms and (not has_extended or extended.is_empty()) {
    if minor >= 3 and rng.below(2) == 0 { bytes.store_le64(227, u64(bytes.size)) }
    bytes.truncate(Int(bytes.load_le32(96)) + points.size * record_bytes)
  }

  Drawn { bytes, points, record_bytes }
}

fn expect_cut_or_joined(contents: [u8]) {
  _ = read_in_pieces(contents) catch Damage(found) {
    expect "{found}".contains("may have been cut or joined")
    return
  }

  expect false
}

// A LAS file's header and its points.

test "a header that can't be used says why" {
  expect read_with_byte(25, 5) fails Damage { flaw: :bad_header, .. }
  expect read_with_byte(104, 11) fails Damage { flaw: :bad_header, .. }
  expect read_with_byte(105, 19) fails Damage { flaw: :bad_header, .. }
  expect read_with_byte(104, 0x81) fails Damage { flaw: :compressed, .. }
  expect read_with_byte(107, each(0, 1, 3)) fails Damage { flaw: :wrong_count, .. }
}

test "no damaged byte causes a panic or adds a point" {
  bytes = numbered(each(2, 4), 0, 20, [(0, 0), (0, 0)]).bytes()
  value: u8 = each(0, 1, 0x7f, 0xff)
  for at in 0..bytes.size {
    var damaged = copy bytes
    damaged[at] = value
    points = read_in_pieces(damaged) catch Damage(_) { continue }
    expect points.size <= 2
  }
}

test "each record is read once, wherever the file is cut" {
  (minor, format, size) = each((0, 0, 20), (2, 3, 34), (3, 1, 31), (4, 6, 30))
  bytes = numbered(u8(minor), u8(format), size, [(0, 0), (0, 0), (0, 0)]).bytes()
  expect read_in_pieces(bytes, each(1, 19, 20, 21, 1000)) == [0, 1, 2].map(point_number)
}

test "a point that's out of range is reported by its number" {
  var bytes = numbered(2, 0, 20, [(0, 0), (0, 0)]).bytes()
  bytes.store_le32(428, 10_000)
  expect read_in_pieces(bytes, each(20, 40)) fails Damage { place: :point(2), flaw: :too_tall }
}

test "half a millimeter in a LAS file goes up, whatever its offset" (
  whole: echo.Elevation,
  offset_mm: echo.Elevation,
) {
  (per_mm, part) = (each(2, 4, 10), each(-1, 0))
  stored = (max(whole, echo.lowest_mm + 1) - offset_mm) * per_mm - per_mm / 2 + part
  expected = max(whole, echo.lowest_mm + 1) + part
  found = read_echoes(las_at(stored, 0.001 / F64(per_mm), F64(offset_mm) / 1000.0))
  expect found.map(one => one.elevation) == List.filled(17, expected)
}

test "a LAS file can reach both ends of the range, whatever its offset" (
  offset_mm: echo.Elevation,
) {
  (end, outward) = each((echo.lowest_mm, -1), (echo.highest_mm, 1))
  per_mm = each(1, 10)
  (scale, offset) = (0.001 / F64(per_mm), F64(offset_mm) / 1000.0)
  stored = (end - offset_mm) * per_mm
  expect read_echoes(las_at(stored, scale, offset)).map(one => one.elevation)
    == List.filled(17, end)
  expect read_echoes(las_at(stored + outward, scale, offset)) fails Damage {
    place: :point(1),
    flaw: :bad_elevation,
  }
}

// The classes of a LAS file's points.

test "noise and withheld points are left out" {
  old_layout = numbered(2, 1, 28, [(7, 0), (5, 7), (0x85, 0), (0x40 + 18, 0), (0x24, 0)]).bytes()
  new_layout = numbered(4, 6, 30, [(0, 7), (0x80, 5), (0x04, 5), (0, 18), (0, 32 + 7)]).bytes()
  expect read_in_pieces(each(old_layout, new_layout)) == [1, 4].map(point_number)
}

test "echoes of class 2 are ground, unless they're left out" {
  old_layout = numbered(2, 1, 28, [(2, 0), (5, 2), (0x82, 0), (0x62, 0), (7, 0), (18, 0)]).bytes()
  new_layout =
    numbered(4, 6, 30, [(0, 2), (2, 32 + 2), (0x04, 2), (0x8b, 2), (0, 7), (0, 18)]).bytes()
  expect read_echoes(each(old_layout, new_layout), each(1, 29, 1000))
    == [echo_number(0, true), echo_number(1), echo_number(3, true)]
}

test "every class is read in every format, but for noise, buildings, wires, pylons and bridges" {
  left_out: [u8; 8] = [6, 7, 13, 14, 15, 16, 17, 18]
  format = u8(each(0..11))

  // In the older formats, the two bits above the class are flags that change nothing.
  (marks, classes) = if format < 6 { (128, 32) } else { (256, 256) }
  points = List.filled_by(marks, mark => (Point { x: mark, y: 0, height: 900 }, u8(mark)))
  kept = points.map(((point, _)) => point).filter(point => not left_out.has(u8(point.x % classes)))
  bytes =
    LasFile { format, records: points.map(((point, mark)) => Record.of_point(point, mark)) }.bytes()

  // `read_in_pieces` reads too few records at once for vectors, so this has a reader of its own.
  expect read_in_pieces(bytes) == kept
  file = io.open("scan")
  scan = Scan(file)
  var reader = Reader(fixtures.origin, bytes.size), found = List<Point>(), xs = List<Int>()
  _ = scan.each_block(scan.start, scan.end, edit reader, block => found.append(block.points()))
  _ = scan.each_raw_block(scan.start, scan.end, edit reader, (echoes: Echoes) => {
    for one in echoes.list() { xs.push(one.x) }
  })

  expect found == kept and xs == kept.map(point => point.x)
}

// Where a LAS file ends.

test "a section after the points isn't read as points" {
  var bytes = numbered(4, 6, 30, [(0, 0)]).bytes()
  payload = List.filled(30, u8(1))
  if each(true, false) {
    las_files.add_waveforms(edit bytes, payload)
  } else {
    las_files.add_extended_records(edit bytes, [payload])
  }

  expect read_in_pieces(bytes) == [point_number(0)]
}

test "waveforms count even if the header doesn't flag them" {
  var bytes = numbered(3, 4, 57, [(0, 0)]).bytes()
  las_files.add_waveforms(edit bytes, [1; 90])
  bytes[6] = 0
  expect read_in_pieces(bytes) == [point_number(0)]
  expect_cut_or_joined(bytes[..bytes.size - 1])
}

test "extended records that can't be where the header says are refused" {
  var bytes = numbered(4, 6, 30, [(0, 0)]).bytes()
  las_files.add_extended_records(edit bytes, [[]])

  // These are their start, their count and the first one's length.
  (at, value) = (each(235, 243, 450), each(u64(2), 1 << 31, u64.max_value()))
  bytes.store_le64(at, value)
  expect_cut_or_joined(bytes)

  var unplaced = numbered(4, 6, 30, [(0, 0)]).bytes()
  unplaced[243] = 1
  expect_cut_or_joined(unplaced)
}

test "a file that's shorter than a point's record passes for spare bytes, unless it has points" {
  first = numbered(2, 0, 999, [(0, 0)]).bytes()
  minor: u8 = each(2, 4)
  expect read_in_pieces(first + numbered(minor, 0, 20, []).bytes()) == [point_number(0)]
  expect_cut_or_joined(first + numbered(minor, 0, 20, [(0, 0)]).bytes())
}

test "a joined file never passes for waveforms that only have a start" {
  // They start where the second file's first point makes a header that ends with that file.
  var first = numbered(3, 4, 999, [(0, 0)]).bytes()
  first.store_le64(227, u64(first.size + 392))
  expect read_in_pieces(first) == [point_number(0)]
  expect_cut_or_joined(first + numbered(2, 0, 52, [(0, 0)]).bytes())
}

test "a LAS file that's cut short anywhere is refused" {
  bytes = numbered(each(2, 3, 4), 0, 20, [(0, 0), (0, 0)]).bytes()
  for size in 1..bytes.size { expect read_in_pieces(bytes[..size]) fails Damage { .. } }
}

test "a LAS file is read just if it ends within a point's record of its last part" (seed: u64) {
  var rng = random.new(seed)
  for _ in 0..10 {
    Drawn { bytes, points, record_bytes } = any_las(edit rng, 0)
    filler = u8(rng.below(256))
    for spare in [0, 1, record_bytes - 1] {
      expect read_in_pieces(bytes + List.filled(spare, filler)) == points
    }

    for spare in [record_bytes, record_bytes + rng.below(999)] {
      expect_cut_or_joined(bytes + List.filled(spare, filler))
    }

    for lost in [1, 60, 61, rng.between(1, bytes.size - 4)] {
      expect_cut_or_joined(bytes[..bytes.size - lost])
    }
  }
}

test "joined LAS files are never read, if a later one has points" (seed: u64) {
  var rng = random.new(seed)
  for _ in 0..20 {
    Drawn { bytes, record_bytes, .. } = any_las(edit rng, 0)
    spare = List.filled([0, rng.below(record_bytes)][rng.below(2)], u8(0))
    between =
      List.filled_by(rng.below(2), _ => any_las(edit rng, 0).bytes).flat_map(file => copy file)
    joined = concat([bytes, spare, between, any_las(edit rng, 1).bytes])
    expect read_in_pieces(joined) fails Damage { .. }
  }
}

// Text.

test "a file that isn't LAS is read as text" {
  expect read_in_pieces("500000 6699998.5 21.4\n") == [point_number(0)]
  expect read_in_pieces("") == []
}

test "each line of elevations is read once, and a bad one is reported by its number" {
  text = "x,y,elevation\r\n500000,6699998.5,21.4\r\n\n# a note\n500001 6699998.5 21.3995 2\n"
  piece = each(1, 30, 1000)
  expect read_echoes(text, piece) == [echo_number(0), echo_number(1)]

  (line, flaw) = each(
    ("1 1 9000.001", damage.Flaw.bad_elevation),
    ("1 1 -9999", damage.Flaw.bad_elevation),
    ("1 2e9 1", damage.Flaw.too_far),
    ("1 1", damage.Flaw.not_a_point),
    ("1 1 1 7\r2 2 2 7", damage.Flaw.lost_break),
  )
  _ = read_echoes("{text}{line}\n", piece) catch Damage(found) {
    expect found == Damage { place: :line(6), flaw }
    return
  }

  expect false
}

test "a text scan that's cut anywhere is refused, or has just the lines before the cut" (
  seed: u64,
) {
  var rng = random.new(seed)
  var text: Text = ["", "\u{feff}", "x y z\n", "# a note\r\n"][rng.below(4)]
  var point_ends = List<Int>()
  for index in 0..rng.between(1, 6) {
    gap = [" ", "\t", ",", ", "][rng.below(4)]
    further = "{gap}17".repeat(rng.below(5))
    text.add("{500_000 + index}{gap}6699998.5{gap}21.4{further}{["\n", "\r\n"][rng.below(2)]}")
    point_ends.push(text.size)
    text.add(["", "", "\n", " \t\r\n", "# a note\n"][rng.below(5)])
  }

  piece = rng.between(10, 200)
  for size in 1..=text.size {
    left = text.bytes[..size]
    if left.ends_with("\n") {
      whole_points = point_ends.count(end => end <= size)
      expect read_in_pieces(left, piece) == List.filled_by(whole_points, point_number)
    } else {
      expect read_in_pieces(left, piece) fails Damage { .. }
    }
  }
}

// Either format.

test "a scan that's cut short after it was opened is refused" {
  contents = each(numbered(2, 0, 20, [(0, 0), (0, 0)]).bytes(), concat(["1 1 1\n2 2 22\n"]))
  Fs.files["scan"] = contents
  file = io.open("scan")
  scan = Scan(file)
  var reader = Reader(scan.center(), 70)
  size = contents.size - each(1, 2, 7)
  Fs.files["scan"].truncate(size)
  expect scan.each_block(scan.start, scan.end, edit reader, _ => {}) fails io.Error {
    reason: :changed,
    ..,
  }
}

test "a few wild points don't move the center away from the rest" {
  Fs.files["scan"] = concat(["0 0 1\n", "500000 6700000 1\n".repeat(99), "-9e8 9e8 1\n".repeat(30)])
  file = io.open("scan")
  expect Scan(file).center() == Point { x: 500_000_000, y: 6_700_000_000, height: 0 }
}

test "the center of a scan of elevations is found" {
  Fs.files["scan"] = concat(["500000 6700000 2840\n".repeat(99)])
  file = io.open("scan")
  expect Scan(file).center(has_elevations: true)
    == Point { x: 500_000_000, y: 6_700_000_000, height: 0 }
}
