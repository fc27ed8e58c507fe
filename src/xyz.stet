// Reads a text scan, which has a line such as "512000.25 6710000.5 21.4" for each point.
import io
import ./damage { Damage, Flaw }
import ./grid { Reading }

// Without a limit, one line could need more memory than the user allows. It includes the line
// break.
const max_line_bytes = 4096

// That's "0 0 0" and its line break.
pub const min_line_bytes = 6

const blank = ascii_set(" \t")
const separators = ascii_set(" \t,")
const byte_order_mark: [u8; 3] = [0xef, 0xbb, 0xbf]

// Visits the point of each line that begins in the bytes `from..to`, so ranges that are cut
// anywhere still share out the lines.
pub inline fn each_point<E>(
  file: io.File,
  from: Int,
  to: Int,
  edit buffer: List<u8>,
  visit: fn(Reading) fails E | Damage | io.Error,
) fails E | Damage | io.Error {
  // The byte before the range says whether a line begins at its very start.
  start = max(from - 1, 0)
  wanted = to - start + max_line_bytes
  buffer.grow_to(wanted, 0)
  size = file.read_at(start, edit buffer[..wanted])
  if size < to - start { fail file.error(:changed) }

  text = buffer[..size]
  var at = if from == 0 { 0 } else { text.find_or_end('\n') + 1 }
  while at < to - start {
    line_start = at
    line_size = text[at..].find_or_end('\n')
    at += line_size + 1
    if quick_line(text[line_start..], line_size) is some(point) {
      visit(point)
      continue
    }

    offset = start + line_start
    parsed = parse_line(text[line_start..][..line_size], is_first: offset == 0) catch flaw {
      fail Damage { place: :line(line_number(file, offset)), flaw }
    }

    if parsed is some(point) { visit(point) }
  }
}

// Threads start in the middle of the file, so lines are only counted when there's one to report.
fn line_number(file: io.File, offset: Size) -> Int {
  var number = 1
  file.read_with(max_bytes: offset, chunk => { number += chunk.count(byte => byte == '\n') })
  number
}

// Returns none for a blank line, a comment, or a first line that names the columns.
fn parse_line(line: [u8], is_first: Bool = false) -> Reading? fails Flaw {
  if line.size >= max_line_bytes { fail :long_line }
  text = (if is_first { line.strip_prefix(byte_order_mark) else line } else { line }).trim()
  if text.is_empty() or text[0] == '#' { return none }
  if is_first and not text.any(byte => byte.is_digit()) { return none }

  [x, y, height] = parse_numbers(text) else fail :not_a_point
  Reading.of(x, y, height) else fail :out_of_range
}

// A line has commas between all of its numbers or none of them, so that decimal commas, as in
// "1,5 2,5 10,3", are refused and not misread.
fn parse_numbers(text: [u8]) -> [F64; 3]? {
  var numbers = [0.0; 3], at = 0, has_commas = false
  for index in 0..3 {
    end = at + text[at..].find_in_or_end(separators)
    numbers[index] = try text[at..end].to_float()
    at = text.skip(end, blank)
    if at == text.size { continue }

    is_comma = text[at] == ','
    if index == 0 { has_commas = is_comma } else if is_comma != has_commas { return none }
    if is_comma { at = text.skip(at + 1, blank) }
  }

  numbers
}

// This is more than `quick_line` ever looks at.
const quick_bytes = 64

// With at most seven digits on each side of the point, a float holds all of them exactly.
const powers_of_ten = [1, 10, 100, 1000, 10_000, 100_000, 1_000_000, 10_000_000]

// A fast path for a line that's just three plain decimals, with one separator between them. The
// line is the first `size` bytes of `text`. Returns none to leave it to `parse_line`.
inline fn quick_line(text: [u8], size: Int) -> Reading? {
  line = try text.slice(0, quick_bytes)
  (x, x_end) = try quick_decimal(line, 0)
  (y, y_end) = try quick_decimal(line, x_end + 1)
  (height, end) = try quick_decimal(line, y_end + 1)
  is_separated = separators.has(line[x_end]) and line[y_end] == line[x_end]
  if not is_separated or end + Int(line[end] == '\r') != size { return none }
  Reading.of(x, y, height)
}

// Returns the number and where it ends.
inline fn quick_decimal(line: [u8], start: Int) -> (F64, Int)? {
  is_negative = line[start] == '-'
  (whole, whole_digits) = try quick_digits(line, start + Int(is_negative))
  point = start + Int(is_negative) + whole_digits
  has_point = line[point] == '.'
  (fraction, places) = if has_point { try quick_digits(line, point + 1) } else { (0, 0) }
  size = F64(whole * powers_of_ten[places] + fraction) / F64(powers_of_ten[places])
  (if is_negative { -size } else { size }, point + Int(has_point) + places)
}

// Reads one to seven digits with a single load, and returns their value and how many there were.
inline fn quick_digits(line: [u8], start: Int) -> (Int, Int)? {
  values = line.load_le64(start) ^ 0x3030_3030_3030_3030
  above_nine = ((values +% 0x7676_7676_7676_7676) | values) & 0x8080_8080_8080_8080
  count = above_nine.trailing_zeros() / 8
  if not 1 <= count <= 7 { return none }

  // Pad them to eight with leading zeros, and join them into pairs, fours and then one number.
  digits = values <<% (64 - 8 * count)
  pairs = ((digits *% 10) +% (digits >> 8)) & 0x00ff_00ff_00ff_00ff
  fours = ((pairs *% 100) +% (pairs >> 16)) & 0x0000_ffff_0000_ffff
  (Int(u32.wrap((fours *% 10_000) +% (fours >> 32))), count)
}
