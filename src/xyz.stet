// Reads a text scan, which has a line such as "512000.25 6710000.5 21.4" for each point.
import io
import masks
import ./block { Block }
import ./column_names
import ./damage { Damage, Flaw }
import ./echo { Echo, Echoes }
import ./fields { Fields }
import ./grid { Point, Reading }
import ./places { Doubts, block_points }
import ./shapes { Shapes, shape_bytes }

// Without a limit, one line could need more memory than the user allows. It includes the line
// break.
const max_line_bytes = 4096

// That's "0 0 0" and its line break.
pub const min_line_bytes = 6

const byte_order_mark: [u8; 3] = [0xef, 0xbb, 0xbf]

// Line breaks are looked for in this many bytes at once.
const stride = 64

// A worker reuses these from one piece of the scan to the next.
pub type Lines {
  shapes: Shapes = Shapes(),
  starts: [u32; block_points + stride + 1] = [0; block_points + stride + 1],
}

pub fn Lines.new() -> Lines { Lines {} }

// Up to a block's worth of lines. `starts` has where each begins in `text`, followed by where the
// last one ends. The text is from `offset` in the file.
pub type Run { file: read io.File, offset: Int, text: [u8], starts: [u32] }

// What lines can be read into: a Block for heights, or Echoes for elevations. Vectors read the
// ordinary lines, and leave any that's in doubt to plain code.
pub trait FromLines {
  parse(edit self, run: Run, edit known: Shapes) fails Damage | io.Error
}

pub Block is FromLines {
  fn parse(edit self, run: Run, edit known: Shapes) {
    doubts = known.read_heights(run.text, run.starts, max_line_bytes, edit @near)
    @settle(run.with_lost_breaks(doubts), line => run.read_plainly(line, parse_point))
  }
}

pub Echoes is FromLines {
  fn parse(edit self, run: Run, edit known: Shapes) {
    doubts = known.read_elevations(run.text, run.starts, max_line_bytes, edit @near)
    @settle(run.with_lost_breaks(doubts), line => run.read_plainly(line, parse_echo))
  }
}

// Visits the points of the lines that begin in the bytes `from..to`, a block at a time. So ranges
// that are cut anywhere still share out the lines.
pub inline fn Lines.each_raw_block<B: FromLines, E>(
  edit self,
  file: io.File,
  from: Int,
  to: Int,
  edit buffer: List<u8>,
  edit raw: B,
  visit: fn(B) fails E | Damage | io.Error,
) fails E | Damage | io.Error {
  // The byte before the range says whether a line begins at its very start.
  offset = max(from - 1, 0)
  end = read_whole_lines(file, offset, to - offset, edit buffer)
  text = buffer[..end + stride + shape_bytes]
  var at = if from == 0 { 0 } else { text.find_or_end('\n') + 1 }
  while at < end {
    count = find_starts(text[..end + stride], at, edit @starts)
    raw.parse(Run { file, offset, text, starts: @starts[..count + 1] }, edit @shapes)
    visit(raw)
    at = @starts[count]
  }
}

// A shape only describes the beginning of a line, so a lost break puts all the lines in doubt.
inline fn Run.with_lost_breaks(self, doubts: Doubts) -> Doubts {
  if may_have_lost_breaks(@text[@starts[0]..@starts[@starts.size - 1]]) { Doubts() } else { doubts }
}

// Reads `size` bytes and the rest of the last line, and returns how many that makes. They always
// end with a line break, and are followed by zeros.
fn read_whole_lines(file: io.File, start: Int, size: Int, edit buffer: List<u8>) -> Int {
  buffer.grow_to(size + max_line_bytes + 1 + stride + shape_bytes, 0)
  var got = file.read_at(start, edit buffer[..size + shape_bytes])
  if got < size { fail file.error(:changed) }
  if not buffer[size - 1..got].has('\n') {
    got += file.read_at(start + got, edit buffer[got..size + max_line_bytes])
  }

  last_break = size - 1 + buffer[size - 1..got].find_or_end('\n')
  buffer[last_break] = '\n'
  buffer[last_break + 1..][..stride + shape_bytes].fill(0)
  last_break + 1
}

// Lists where the lines begin, from the one at `first`, and returns how many go in the next block.
simd fn find_starts(text: [u8], first: Size, edit starts: [u32; block_points + stride + 1]) -> Int {
  require text.size <= u32.max_value()

  starts[0] = u32(first)
  var count: Size = 0, at = first
  while count < block_points and at + stride <= text.size {
    var breaks = masks.bitmask_x64(k => text[at + k] == '\n')
    found = breaks.count_ones()

    // Most lines are long enough for three to do, and writing spare ones saves a branch.
    for k in 1..=3 { starts[count + k] = next_start(at, edit breaks) }
    for k in 4..=found { starts[count + k] = next_start(at, edit breaks) }
    count += found
    at += stride
  }

  min(count, block_points)
}

inline fn next_start(at: Size, edit breaks: u64) -> u32 {
  start = u32.wrap(at + 1 + masks.first_set_bit(breaks))
  breaks = masks.clear_first_set_bit(breaks)
  start
}

// `lines` ends with a line break.
simd fn may_have_lost_breaks(lines: [u8]) -> Bool {
  var found: u8 = 0
  for at in 0..lines.size - 1 {
    found |= u8((lines[at] == 0) | ((lines[at] == '\r') & (lines[at + 1] != '\n')))
  }

  found != 0
}

// The plain way to read one of the lines. `parse` is told whether it's the file's first.
inline fn Run.read_plainly<P>(self, line: Int, parse: fn([u8], Bool) -> P? fails Flaw) -> P?
    fails Damage | io.Error {
  offset = @offset + @starts[line]
  parse(@text[@starts[line]..@starts[line + 1] - 1], offset == 0) catch flaw {
    fail Damage { place: :line(line_number(@file, offset)), flaw }
  }
}

// Threads start in the middle of the file, so lines are only counted when there's one to report.
fn line_number(file: io.File, offset: Size) -> Int {
  var number = 1
  file.read_with(max_bytes: offset, chunk => { number += chunk.count(byte => byte == '\n') })
  number
}

fn parse_point(line: [u8], is_first: Bool) -> Point? fails Flaw {
  parse_line(line, is_first).map(Reading.point)
}

fn parse_line(line: [u8], is_first: Bool = false) -> Reading? fails Flaw {
  ([x, y, height], _) = parse_numbers(try point_text(line, is_first))
  Reading.of(x, y, height)
}

fn parse_echo(line: [u8], is_first: Bool = false) -> Echo? fails Flaw {
  ([x, y, meters], third) = parse_numbers(try point_text(line, is_first))
  Echo.of(x, y, echo.parse_elevation(third, meters))
}

// Returns none for a blank line, a comment, or a first line that names the columns. The text keeps
// its leading blanks, since a tab there marks an empty field.
inline fn point_text(line: [u8], is_first: Bool) -> [u8]? fails Flaw {
  if line.size >= max_line_bytes { fail :long_line }
  indented = (if is_first { line.strip_prefix(byte_order_mark) else line } else { line }).trim_end()
  text = indented.trim_start()

  // Other points would be lost in what's ignored below.
  if text.has(0) or text.has('\r') { fail :lost_break }
  if text.is_empty() or text[0] == '#' { return none }
  if is_first and not text.any(byte => byte.is_digit()) {
    if not column_names.are_in_order(indented) { fail :wrong_order }
    return none
  }

  indented
}

// This also returns the third number's text. Whatever comes after that is ignored.
inline fn parse_numbers(text: [u8]) -> ([F64; 3], [u8]) fails Flaw {
  var fields = Fields(text)
  x = parse_number(fields.next())
  y = parse_number(fields.next())
  if fields.has_passed_empty() { fail :empty_field }

  third = fields.next()
  ([x, y, parse_number(third)], third)
}

inline fn parse_number(field: [u8]) -> F64 fails Flaw { field.to_float() else fail :not_a_point }
