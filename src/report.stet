// Writes the tree list as CSV.
import io
import ./grid { Grid }
import ./tree_list { Tree }

const flush_bytes = 256 << 10

// The longest line, and the eight bytes that may be written past its end.
const line_bytes = 64

// The numbers below 10,000, each as four digits that can be stored at once.
const four_digits: List<u32> =
  List.filled_by(10_000, number => number.zero_pad(4).bytes.load_le32(0))

pub type Report {
  layout: Grid,
  buffer: List<u8> = List.filled(flush_bytes + line_bytes, 0),
  size: Size = 0,

  // Trees come row by row, so the text from comma to comma is kept for the next one.
  row: Int? = none,
  y_text: [u8; 24] = [0; 24],
  y_size: Size = 0,
}

pub fn Report.new(layout: Grid) -> Report {
  header = "x,y,height\n"
  var report = Report { layout, size: header.size }
  report.buffer[..header.size].copy_from(header)
  report
}

pub inline fn Report.add(edit self, tree: Tree, write: fn([u8]) fails io.Error) fails io.Error {
  if @size >= flush_bytes { @flush(write) }
  if @row != tree.row { @begin_row(tree.row) }

  edit line = @buffer[@size..][..line_bytes]
  var at = store_meters(edit line, 0, @layout.center_mm(tree.column))
  line[at..][..@y_text.size].copy_from(@y_text)
  at = store_whole(edit line, at + @y_size, tree.height / 100)
  line.store_le32(at, (four_digits[tree.height % 100] >> 16 << 8) | '.' | (u32('\n') << 24))
  @size += at + 4
}

pub fn Report.flush(edit self, write: fn([u8]) fails io.Error) fails io.Error {
  write(@buffer[..replace(edit @size, 0)])
}

fn Report.begin_row(edit self, row: Int) {
  @row = row
  @y_text[0] = ','
  end = store_meters(edit @y_text, 1, @layout.center_mm(row))
  @y_text[end] = ','
  @y_size = end + 1
}

// This and the next return where the number ends, and may overwrite some bytes after it.
inline fn store_meters(edit text: [u8], start: Int, millimeters: Int) -> Int {
  text[start] = '-'
  length = u64(millimeters.abs())
  point = store_whole(edit text, start + Int(millimeters < 0), length / 1000)
  text.store_le32(point, (four_digits[Int(length % 1000)] & 0xffff_ff00) | '.')
  point + 4
}

inline fn store_whole(edit text: [u8], start: Int, number: u64) -> Int {
  if number >= 100_000_000 { return store_long(edit text, start, number) }
  digits = (u64(four_digits[Int(number % 10_000)]) << 32) | u64(four_digits[Int(number / 10_000)])
  zeros = ((digits ^ 0x3030_3030_3030_3030) | (1 << 56)).trailing_zeros() / 8
  text.store_le64(start, digits >> (8 * zeros))
  start + 8 - zeros
}

fn store_long(edit text: [u8], start: Int, number: u64) -> Int {
  digits = "{number}"
  text[start..][..digits.size].copy_from(digits)
  start + digits.size
}
