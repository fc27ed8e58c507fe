import system { FakeDisk }
import ./fixtures { rounded }
import ./grid { Point }

with Fs, Disk, FileInfo, FileControl = FakeDisk.new()

fn read_in_pieces(text: [u8], piece: Int) -> List<Point> {
  Fs.files["scan"] = copy text
  file = io.open("scan")
  var points = List<Point>(), buffer = List<u8>()
  for from in 0..text.size by piece {
    each_point(
      file,
      from,
      min(from + piece, text.size),
      edit buffer,
      point => points.push(rounded(point)),
    )
  }

  points
}

test "the ways to write a point" {
  line =
    each("1.5 -2 10.345", " 1.5\t-2  10.35 7 pine\r", "1.5,-2,10.354,", "15e-1 , -2.0004, +10.35")
  expect parse_line(line).map(rounded) == Point { x: 1500, y: -2000, height: 1035 }
}

test "a line that's almost a point is refused" {
  line = each(
    "1 2",
    "1,2,",
    "1,,2,3",
    "1,5 2,5 10,3",
    "1 2 10,3",
    "1 2 3m",
    "1 2 3\r4 5 6",
    "x y z",
    "1 2 nan",
  )
  expect parse_line(line) fails :not_a_point
}

test "the ends of the ranges" {
  expect parse_line("1e9 -1e9 600").map(rounded)
    == Point { x: 10.pow(12), y: -(10.pow(12)), height: 60_000 }
  expect parse_line("0 0 -0.4").map(rounded) == Point { x: 0, y: 0, height: 0 }
  expect parse_line(
    each("0 0 600.01", "0 0 -9999", "1000000000.01 0 1", "0 1e300 1")
  ) fails :out_of_range
}

test "each line is read once, wherever the file is cut" {
  text = concat([byte_order_mark, "x,y,z\r\n1,1,1\r\n\n# a comment\n2,2,2\n3,3,3", each("", "\n")])
  expect read_in_pieces(text, each(1..45)).map(point => point.x) == [1000, 2000, 3000]
}

test "a bad line is reported by its number" {
  piece = each(1000, 4, 100_000)
  expect read_in_pieces("1 1 1\n\n2 2\n", piece) fails Damage {
    place: :line(3),
    flaw: :not_a_point,
  }

  expect read_in_pieces("1 1 1\n2 2 2{" ".repeat(4090)}\n", piece).size == 2
  expect read_in_pieces("1 1 1\n2 2 2{" ".repeat(4091)}\n", piece) fails Damage {
    place: :line(2),
    flaw: :long_line,
  }
}

fn padded(line: [u8]) -> List<u8> { concat([line, "\n".repeat(quick_bytes)]) }

test "the fast path reads plain decimals as the general parser does" (x: i32, y: u32, height: u16) {
  gap = each(" ", "\t", ",")
  numbers = [
    "{x / 1000}.{y % 10_000_000}",
    "{y / 1000}",
    "{height % 600}.{Int(height).zero_pad(5)}",
  ]
  line = "{numbers.join(gap)}{each("", "\r")}"
  expect parse_line(line) is some(point) and quick_line(padded(line), line.size) == point
}

test "with any one byte changed, the fast path declines a line or agrees about it" {
  sample = each("-512000.25 6710000 21.4", "-1234567.1234567,-1234567.1234567,-0000067.1234567\r")
  for at in 0..sample.size {
    for byte in 0..256 {
      var text = padded(sample)
      text[at] = u8(byte)
      size = text.find_or_end('\n')
      if quick_line(text, size) is some(point) { expect parse_line(text[..size]) == point }
    }
  }
}
