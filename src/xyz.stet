// Reads a text scan, which has a line such as "512000.25 6710000.5 21.4" for each point.
import io
import ./damage { Damage, Flaw }
import ./grid { Reading }

// Without a limit, one line could need more memory than the user allows. It includes the line
// break.
const max_line_bytes = 4096

// That's "0 0 0" and its line break.
pub const min_line_bytes = 6

const blank = ascii_set(" \t")
const separators = ascii_set(" \t,")
const byte_order_mark: [u8; 3] = [0xef, 0xbb, 0xbf]

// Visits the point of each line that begins in the bytes `from..to`, so ranges that are cut
// anywhere still share out the lines.
pub inline fn each_point<E>(
  file: io.File,
  from: Int,
  to: Int,
  edit buffer: List<u8>,
  visit: fn(Reading) fails E | Damage | io.Error,
) fails E | Damage | io.Error {
  // The byte before the range says whether a line begins at its very start.
  start = max(from - 1, 0)
  wanted = to - start + max_line_bytes
  buffer.grow_to(wanted, 0)
  size = file.read_at(start, edit buffer[..wanted])
  if size < to - start { fail file.error(:changed) }

  text = buffer[..size]
  var at = if from == 0 { 0 } else { text.find_or_end('\n') + 1 }
  while at < to - start {
    line = text[at..at + text[at..].find_or_end('\n')]
    parsed = parse_line(line, is_first: start + at == 0) catch flaw {
      fail Damage { place: :line(line_number(file, start + at)), flaw }
    }

    if parsed is some(point) { visit(point) }
    at += line.size + 1
  }
}

// Threads start in the middle of the file, so lines are only counted when there's one to report.
fn line_number(file: io.File, offset: Size) -> Int {
  var number = 1
  file.read_with(max_bytes: offset, chunk => { number += chunk.count(byte => byte == '\n') })
  number
}

// Returns none for a blank line, a comment, or a first line that names the columns.
fn parse_line(line: [u8], is_first: Bool = false) -> Reading? fails Flaw {
  if line.size >= max_line_bytes { fail :long_line }
  text = (if is_first { line.strip_prefix(byte_order_mark) else line } else { line }).trim()
  if text.is_empty() or text[0] == '#' { return none }
  if is_first and not text.any(byte => byte.is_digit()) { return none }

  [x, y, height] = parse_numbers(text) else fail :not_a_point
  Reading.of(x, y, height) else fail :out_of_range
}

// A line has commas between all of its numbers or none of them, so that decimal commas, as in
// "1,5 2,5 10,3", are refused and not misread.
fn parse_numbers(text: [u8]) -> [F64; 3]? {
  var numbers = [0.0; 3], at = 0, has_commas = false
  for index in 0..3 {
    end = at + text[at..].find_in_or_end(separators)
    numbers[index] = try text[at..end].to_float()
    at = text.skip(end, blank)
    if at == text.size { continue }

    is_comma = text[at] == ','
    if index == 0 { has_commas = is_comma } else if is_comma != has_commas { return none }
    if is_comma { at = text.skip(at + 1, blank) }
  }

  numbers
}
