// An open scan in either format, which several threads can read at once.
import io
import ./damage { Damage }
import ./grid { Grid, Reading, Sample, Tile }
import ./las
import ./locator { Locator }
import ./xyz

// The size of one read, which is small enough to stay in the processor's cache.
const piece_bytes = 128 << 10

type Format = text | las(las.Header)

// The points are in the bytes `start..end`.
pub type Scan { file: read io.File, format: Format, pub readonly start: Int, pub readonly end: Int }

pub fn Scan.new(file: read io.File) -> Scan {
  size = file.size()
  front = file.read_exact(0, min(size, las.max_header_bytes)) else fail file.error(:changed)
  if not front.starts_with(las.signature) {
    return Scan { file, format: :text, start: 0, end: size }
  }

  header = las.Header.parse(front, size)
  Scan { file, format: :las(header), start: header.start, end: header.end }
}

// A range of n times this many bytes has at most n points.
pub fn Scan.min_point_bytes(self) -> Int {
  match @format {
    :text => xyz.min_line_bytes
    :las(header) => header.record_bytes
  }
}

// Visits each point that begins in the bytes `from..to`, with its tile.
pub inline fn Scan.each_sample<E>(
  self,
  from: Int,
  to: Int,
  layout: Grid,
  visit: fn(Tile, Sample) fails E | Damage | io.Error,
) fails E | Damage | io.Error {
  var block = Locator(layout)
  @each_point(from, to, point => {
    block.add(point)
    if block.is_full() { block.flush(visit) }
  })

  block.flush(visit)
}

inline fn Scan.each_point<E>(
  self,
  from: Int,
  to: Int,
  visit: fn(Reading) fails E | Damage | io.Error,
) fails E | Damage | io.Error {
  var buffer = List<u8>()
  for piece_start in from..to by piece_bytes {
    piece_end = min(piece_start + piece_bytes, to)
    match @format {
      :text => xyz.each_point(@file, piece_start, piece_end, edit buffer, visit)
      :las(header) => header.each_point(@file, piece_start, piece_end, edit buffer, visit)
    }
  }
}
