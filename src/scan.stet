// An open scan in either format, which several threads can read at once.
import io
import ./area { Bounds }
import ./block { Block }
import ./damage { Damage }
import ./echo { Echoes }
import ./grid { Point }
import ./ground { Ground }
import ./las
import ./las_header
import ./summary { Summary }
import ./xyz

const probes = 15
const probe_bytes = 256

type Format = text | las(las.Decoder)

// The points are in the bytes `start..end`.
pub type Scan {
  file: read io.File,
  format: Format,
  pub readonly start: Int,
  pub readonly end: Int,

  // If there is one, the file has elevations, and it's subtracted from them as they're read.
  pub readonly ground: read Ground? = none,

  // If there are any, the points outside them are read and checked, and then left out.
  bounds: Bounds? = none,
}

pub fn Scan.new(file: read io.File) -> Scan {
  claim never uses files except [files.read]

  // A text scan is only ever opened as the whole file, and with no line that's cut partway.
  claim every contents: List<u8> {
    if succeeds and io.holds(file.name, contents) and result.format is :text {
      result.start == 0 and result.end == contents.size and has_whole_lines(contents)
    }
  }

  // One that has whole lines isn't refused here.
  claim every contents: List<u8> {
    if io.holds(file.name, contents) and not contents.starts_with(las_header.signature) {
      if has_whole_lines(contents) { succeeds or fails io.Error }
    }
  }

  size = file.size()
  front = file.read_exact(0, min(size, las_header.max_header_bytes)) else fail file.error(:changed)
  if not front.starts_with(las_header.signature) {
    if size > 0 { check_last_line(file, size) }
    return Scan { file, format: :text, start: 0, end: size }
  }

  decoder = las.Decoder(file, front, size)
  Scan { file, format: :las(decoder), start: decoder.start, end: decoder.end }
}

// Text has no count of its points, so a missing line break is the only sign that it was cut.
fn check_last_line(file: io.File, size: Size) {
  last = file.read_exact(size - 1, 1) else fail file.error(:changed)
  if last[0] != '\n' { fail Damage { flaw: :cut_short } }
}

pub fn Scan.above(take self, ground: read Ground) -> Scan { Scan { ..self, ground } }

pub fn Scan.within(take self, bounds: Bounds?) -> Scan { Scan { ..self, bounds } }

// A range of n times this many bytes has at most n points.
pub fn Scan.min_point_bytes(self) -> Int {
  match @format {
    :text => xyz.min_line_bytes
    :las(decoder) => decoder.record_bytes
  }
}

// Returns a place that's near most of the points, judging by a few from all through the file.
pub fn Scan.center(self, has_elevations: Bool = false) -> Point fails io.Error {
  seen = if has_elevations { @probe<Echoes>() } else { @probe<Block>() }
  Point { x: median(seen.map(((x, _)) => x)), y: median(seen.map(((_, y)) => y)), height: 0 }
}

fn Scan.probe<B: Raw>(self) -> List<(Int, Int)> fails io.Error {
  var reader = Reader(Point { x: 0, y: 0, height: 0 }, probe_bytes), seen = List<(Int, Int)>()
  for from in @start..@end by max((@end - @start).ceil_div(probes), probe_bytes) {
    to = min(from + max(probe_bytes, @min_point_bytes()), @end)

    // Whichever pass comes first reports any damage, and begins with the earliest.
    _ = @each_raw_block(from, to, edit reader, (raw: B) => {
      if raw.first_position() is some(position) { seen.push(position) }
    }) catch Damage(_) {
      break
    }
  }

  seen
}

fn median(numbers: [Int]) -> Int {
  if numbers.is_empty() { 0 } else { numbers.sorted()[numbers.size / 2] }
}

// A block of points just as the file has them: a Block of heights, or Echoes of elevations.
pub trait Raw: las.FromRecords + xyz.FromLines {
  around(center: Point) -> Self
  first_position(self) -> (Int, Int)?
  checksum(self) -> u32
}

pub Block is Raw {
  fn around(center: Point) -> Block { Block(center) }
  fn first_position(self) -> (Int, Int)? { @points().first().map(first => (first.x, first.y)) }
  fn checksum(self) -> u32 { Block.checksum(self) }
}

pub Echoes is Raw {
  fn around(center: Point) -> Echoes { Echoes(center) }
  fn first_position(self) -> (Int, Int)? { @list().first().map(first => (first.x, first.y)) }
  fn checksum(self) -> u32 { Echoes.checksum(self) }
}

// A worker reuses these buffers from one read to the next.
pub type Reader {
  center: Point,
  piece_bytes: Int,
  buffer: List<u8> = [],
  lines: xyz.Lines = xyz.Lines(),
}

// It reads about `piece_bytes` at once, into blocks around `center`.
pub fn Reader.new(center: Point, piece_bytes: Int) -> Reader { Reader { center, piece_bytes } }

// Visits the points that begin in the bytes `from..to`, a block at a time, once any ground has been
// subtracted and they have been cropped to any bounds.
pub inline fn Scan.each_block<E>(
  self,
  from: Int,
  to: Int,
  edit reader: Reader,
  visit: fn(Block) fails E | Damage | io.Error,
) -> Summary fails E | Damage | io.Error {
  var outside = 0, has_low_point = false, kept = Block(reader.center)
  checksum = if @ground is some(ground) {
    var points = Block(reader.center)
    @each_raw_block(from, to, edit reader, (echoes: Echoes) => {
      ground.subtract(echoes, edit points)
      outside += @visit_within_bounds(points, edit kept, visit)
    })
  } else {
    @each_raw_block(from, to, edit reader, (points: Block) => {
      has_low_point = has_low_point or points.has_low_point()
      outside += @visit_within_bounds(points, edit kept, visit)
    })
  }

  Summary { checksum, outside, has_low_point }
}

// Returns how many of the points were left out.
inline fn Scan.visit_within_bounds<E>(
  self,
  points: Block,
  edit kept: Block,
  visit: fn(Block) fails E,
) -> Int fails E {
  bounds = @bounds else {
    visit(points)
    return 0
  }

  points.crop(bounds, edit kept)
  visit(kept)
  points.count() - kept.count()
}

// Visits the points that begin in the bytes `from..to` just as the file has them, a block at a
// time. Returns their checksum.
pub inline fn Scan.each_raw_block<B: Raw, E>(
  self,
  from: Int,
  to: Int,
  edit reader: Reader,
  visit: fn(B) fails E | Damage | io.Error,
) -> u32 fails E | Damage | io.Error {
  var raw = B.around(reader.center), checksum: u32 = 0
  @each_in_format(from, to, edit reader, edit raw, filled => {
    checksum +%= filled.checksum()
    visit(filled)
  })

  checksum
}

inline fn Scan.each_in_format<B: Raw, E>(
  self,
  from: Int,
  to: Int,
  edit reader: Reader,
  edit raw: B,
  visit: fn(B) fails E | Damage | io.Error,
) fails E | Damage | io.Error {
  piece_bytes = reader.piece_bytes
  match @format {
    :las(decoder) =>
      decoder.each_raw_block(@file, from, to, piece_bytes, edit reader.buffer, edit raw, visit)
    :text => for start in from..to by piece_bytes {
      end = min(start + piece_bytes, to)
      reader.lines.each_raw_block(@file, start, end, edit reader.buffer, edit raw, visit)
    }
  }
}

spec fn has_whole_lines(contents: [u8]) -> Bool { contents.is_empty() or contents.last() == '\n' }
