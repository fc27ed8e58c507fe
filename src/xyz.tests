import random
import system { FakeDisk }
import ./fixtures { origin, rounded }
import ./places { Places }

with Fs, Disk, FileInfo, FileControl = FakeDisk.new()

fn read_in_pieces(text: [u8], piece: Int) -> List<Point> {
  Fs.files["scan"] = copy text
  file = io.open("scan")
  var points = List<Point>(), buffer = List<u8>(), lines = Lines(), found = Block(origin)
  for from in 0..text.size by piece {
    to = min(from + piece, text.size)
    lines.each_raw_block(
      file,
      from,
      to,
      edit buffer,
      edit found,
      full => points.append(full.points()),
    )
  }

  points
}

fn echoes_in(text: [u8]) -> List<Echo> {
  Fs.files["scan"] = copy text
  file = io.open("scan")
  var echoes = List<Echo>(), buffer = List<u8>(), lines = Lines(), found = Echoes(origin)
  lines.each_raw_block(
    file,
    0,
    text.size,
    edit buffer,
    edit found,
    full => echoes.append(full.list()),
  )
  echoes.sorted_by(one => "{one}")
}

// Returns what the fast path makes of the line, or none if it declines it. The line comes in the
// middle of a row of `others`.
fn Shapes.quick_line(edit self, line: [u8], others: Str, center: Point) -> Point? {
  text = concat(["{others}\n".repeat(9), line, "\n{others}".repeat(7), [0; stride + shape_bytes]])
  var starts = [u32(0); block_points + stride + 1], points = Block(center)
  count = find_starts(text, 0, edit starts)
  doubts = @read_heights(text, starts[..count + 1], max_line_bytes, edit points.near)
  if doubts.rows[0] & (1 << 9) == 0 { points.get(9) } else { none }
}

// What a column really holds, and some names for it.
table Content | number: Str | names: Str {
  east        | "10"        | "x X easting EASTING"
  north       | "20"        | "y Y northing Northing"
  up          | "21.4"      | "z Z height Height elevation eLeVaTiOn"
  other       | "180"       | "id intensity xy zone heights east max_z"
}

fn any_name(edit rng: random.Rng, content: Content, has_commas: Bool) -> Text {
  names = content.names.words().list()
  name = names[rng.below(names.size)]
  forms: List<Text> = ["{name}", "\"{name}\"", "//{name}", "{name} (m)", "{name}\t[z]", "{name}_x"]
  if has_commas and rng.below(4) == 0 {
    return if content == :other { "" } else { " ({name}) in meters" }
  }

  forms[rng.below(forms.size)]
}

fn any_number(edit rng: random.Rng, most: Int) -> Text {
  sign = ["", "", "", "-", "-", "+"][rng.below(6)]
  whole = [rng.below(most), rng.below(most) % 10, most - 1][rng.below(3)]
  decimals =
    List.filled_by(rng.below(9), _ => ["0", "0", "4", "5", "9", "{rng.below(10)}"][rng.below(6)])
  "{sign}{whole}{if decimals.is_empty() { "" } else { "." }}{decimals.join("")}"
}

// Writes the fields as a spreadsheet would, but with some spaces around them.
fn tabbed(edit rng: random.Rng, fields: [Text]) -> Text {
  fields.map(field => "{" ".repeat(rng.below(3))}{field}{" ".repeat(rng.below(2))}").join("\t")
}

// One line, as plain code reads it.

test "a point can be written with blanks, commas, exponents and further columns" {
  line =
    each("1.5 -2 10.345", " 1.5\t-2  10.35 7 pine\r", "1.5,-2,10.354,", "15e-1 , -2.0004, +10.35")
  expect parse_line(line).map(rounded) == Point { x: 1500, y: -2000, height: 1035 }
}

test "a line that's almost a point is refused" {
  line = each("1 2", "1,2,", "1,,2,3", "1,5 2,5 10,3", "1 2 10,3", "1 2 3m", "x y z", "1 2 nan")
  expect parse_line(line) fails :not_a_point
}

test "a line's numbers can reach the ends of their ranges, and no further" {
  expect parse_line("1e9 -1e9 600").map(rounded)
    == Point { x: 10.pow(12), y: -(10.pow(12)), height: 60_000 }
  expect parse_line("0 0 -0.4").map(rounded) == Point { x: 0, y: 0, height: 0 }
  expect parse_line(each("0 0 600.01", "0 0 -9999")) fails :too_tall
  expect parse_line(each("1000000000.01 0 1", "0 1e300 1")) fails :too_far
}

// Where lines begin and end.

test "each line is read once, wherever the file is cut" {
  text = concat([byte_order_mark, "x,y,z\r\n1,1,1\r\n\n# a comment\n2,2,2\n3,3,3", each("", "\n")])
  expect read_in_pieces(text, each(1..45)).map(point => point.x) == [1000, 2000, 3000]
}

test "a piece can have more lines than a block, however short they are" {
  text = List.filled_by(1100, x => "{x} 0 1\n{"\n".repeat(x % 500 / 499 * 700)}").join("")
  expect read_in_pieces(text, each(3001, 99_999)).map(point => point.x)
    == List.filled_by(1100, x => 1000 * x)
}

test "a bad line is reported by its number" {
  piece = each(1000, 4, 100_000)
  expect read_in_pieces("1 1 1\n\n2 2\n", piece) fails Damage {
    place: :line(3),
    flaw: :not_a_point,
  }

  expect read_in_pieces("1 1 1\n2 2 2{" ".repeat(4090)}\n", piece).size == 2
  expect read_in_pieces("1 1 1\n2 2 2{" ".repeat(4091)}\n", piece) fails Damage {
    place: :line(2),
    flaw: :long_line,
  }
}

test "a long line is refused even if it begins like the others" {
  usual = "1 1 1 7\n".repeat(20)
  expect read_in_pieces("{usual}2 2 2 {"7".repeat(4089)}\n{usual}", 9999).size == 41
  expect read_in_pieces("{usual}2 2 2 {"7".repeat(4090)}\n{usual}", 9999) fails Damage {
    place: :line(21),
    flaw: :long_line,
  }
}

test "points can't be hidden in a further column or a comment" {
  text = each(
    concat(["1 2 3\r4 5 6"]),
    concat(["1 2 30 9\r14 5 26 9\r"]),
    concat(["# x y z\r1 2 30\r14 5 26\r"]),
    concat(["1 2 30 9", [0; 512], "6 9\n"]),
    List.filled(512, u8(0)),
  )
  expect read_in_pieces(text, 9999) fails Damage { place: :line(1), flaw: :lost_break }
}

test "a scan that has lost line breaks is refused, unless every point is still read" (seed: u64) {
  var rng = random.new(seed)
  ending = each("\n", "\r\n", " 7 pine\n", " {"7 ".repeat(40)}\r\n", "\n# a note\n", "\r\r\n\n")
  var text = List.filled_by(60, x => "{x} 2 30{ending}").join("").into_bytes()
  piece = rng.between(100, text.size)
  intact = read_in_pieces(text, piece)
  expect intact.size == 60

  // A stretch is zeroed, as by a crash, or its lines end as on an old Mac.
  (start, is_zeroed) = (rng.below(text.size), each(true, false))
  for edit byte in text[start..min(start + (1 << rng.below(9)), text.size)] {
    if is_zeroed { byte = 0 } else if byte == '\n' { byte = '\r' }
  }

  found = read_in_pieces(text, piece) catch Damage(_) { return }
  expect found == intact
}

test "a lost line break in a further column of elevations is refused" {
  others = "1 2 1840 7\n".repeat(20)
  expect echoes_in("{others}1 2 1840 7\r3 4 1860 7\n{others}") fails Damage {
    place: :line(21),
    flaw: :lost_break,
  }
}

// The columns' names, and the rule for tabs.

test "a scan is read only if its names put x, y and height where they're read from" (seed: u64) {
  var rng = random.new(seed)
  for _ in 0..20 {
    var contents: List<Content> = [:east, :north, :up]
    contents.grow_by(rng.below(3), Content.all[rng.below(4)])
    for _ in 0..rng.below(3) {
      contents[rng.below(contents.size)] = Content.all[rng.below(4)]
    }

    if rng.below(3) == 0 { rng.shuffle(edit contents) }

    gap = [" ", "\t", "  ", ",", ", "][rng.below(5)]
    names = contents.map(content => any_name(edit rng, content, gap.has(','))).join(gap)
    numbers = contents.map(content => content.number).join(gap)
    (start, end) = (["", " ", "\u{feff}"][rng.below(3)], ["\n", "\r\n"][rng.below(2)])
    text = "{start}{names}{end}" + "{numbers}{end}".repeat(20)
    piece = rng.between(1, text.size)

    is_misread = (contents.has(:east) and contents[0] != :east)
      or (contents.has(:north) and contents[1] != :north)
      or (contents.has(:up) and contents[2] != :up)
    unnamed = read_in_pieces("{numbers}{end}".repeat(20), piece)
    if is_misread {
      expect read_in_pieces(text, piece) fails Damage { place: :line(1), flaw: :wrong_order }
    } else {
      expect read_in_pieces(text, piece) == unnamed
    }

    expect read_in_pieces("{start}#{text[start.size..]}", piece) == unnamed
  }
}

test "a line with tabs is read just if its first three fields are there, and from those" (
  seed: u64,
) {
  var rng = random.new(seed)
  others = "1\t2\t3\n".repeat(21)
  for _ in 0..10 {
    fields =
      List.filled_by(rng.between(3, 7), at => if rng.below(4) == 0 { "" } else { "{10 + at}" })

    // Among the others, it's read by vectors.
    line = tabbed(edit rng, fields) + ["\n", "\r\n"][rng.below(2)]
    (text, is_blank) = ("{others}{line}{others}", line.is_blank())
    if is_blank or not fields[..3].has("") {
      expected = List.filled(Int(not is_blank), Point { x: 10_000, y: 11_000, height: 1200 })
      expect read_in_pieces(text, 9999).filter(point => point.x != 1000) == expected
      expect echoes_in(text).count(one => one == Echo { x: 10_000, y: 11_000, elevation: 12_000 })
        == expected.size
    } else {
      expect read_in_pieces(text, 9999) fails Damage { place: :line(22), .. }
      expect echoes_in(text) fails Damage { place: :line(22), .. }
    }
  }
}

test "an empty name between tabs counts as a column, as it does between commas" (seed: u64) {
  var rng = random.new(seed)
  for _ in 0..20 {
    var names: List<Text> = ["x", "y (m)", "z", "id"]
    for _ in 0..rng.below(3) { names[rng.below(names.size)] = "" }
    for _ in 0..rng.below(2) { names.insert(rng.below(names.size), "") }
    start = ["", "\u{feff}"][rng.below(2)]
    text = "{start}{tabbed(edit rng, names)}\n1\t2\t3\n"
    if [(0, "x"), (1, "y (m)"), (2, "z")].all(
      ((at, name)) => names[at] == name or not names.has(name)
    ) {
      expect read_in_pieces(text, 9999).size == 1
    } else {
      expect read_in_pieces(text, 9999) fails Damage { place: :line(1), flaw: :wrong_order }
    }
  }
}

test "where a line is split at commas, tabs are only blanks" {
  text = "\tx,\t\ty,z\n" + "\t1\t\t,\t\t2,\t \t3\n".repeat(20)
  expect read_in_pieces(text, 9999) == List.filled(20, Point { x: 1000, y: 2000, height: 300 })
}

// The fast path, against plain code.

test "the fast path reads plain decimals as the general parser does" (x: i32, y: u32, height: u16) {
  gap = each(" ", "\t", ",", " , ")
  numbers = [
    "{x / 1000}.{y % 1000}{y % 5}{y / 1000 % 1000}",
    "{y / 1000}",
    "{height % 600}.{Int(height % 1000).zero_pad(3)}",
  ]
  line = "{numbers.join(gap)}{each("", "\r", "{gap}77")}"
  point = rounded(parse_line(line) else panic("it isn't blank"))
  var known = Shapes()
  quick = known.quick_line(line, "1 2 3", point)
  is_tie = "{numbers[0].cut('.').1 else ""}00"[3..].starts_with("50")
  expect quick == if is_tie { none } else { some(point) }
}

test "each digit goes to its own column, for every length of number that a shape can have" {
  (index, sign, gap) = (each(0..3), each("", "-"), each(" ", ", "))
  var known = Shapes()
  for whole in 1..=[7, 7, 3][index] {
    for decimals in 0..=7 {
      var numbers: List<Text> = ["8", "7.6", "54.321"]
      numbers[index] = sign + "3214567"[..whole] + ".9871234"[..decimals + min(decimals, 1)]
      line = numbers.join(gap)
      point = rounded(parse_line(line) else panic("it isn't blank"))
      expect known.quick_line(line, "1 2 3", point) == point
    }
  }
}

test "with any one byte changed, the fast path declines a line or agrees about it" {
  set_time_limit(120s)
  sample = each(
    "-512000.25 6710000 21.4",
    "-1234567.1234567,-1234567.1234567,-567.1234567\r",
    " 0.0015\t-0.0024 599.9996 7",
  )

  center = rounded(parse_line(sample) else panic("it isn't blank"))
  var known = Shapes()
  for at in 0..sample.size {
    for byte in 0..256 {
      var line = copy sample.bytes
      line[at] = u8(byte)
      if known.quick_line(line, sample, center) is some(point) {
        expect parse_line(line.cut('\n').0).map(rounded) == point
      }
    }
  }
}

test "a mixture of shapes is read as the general parser reads it" (seed: u64, count: u8) {
  var rng = random.new(seed)
  reach = [1000, 538_000, 20_000_000][rng.below(3)]
  lines = List.filled_by(count, _ => {
    gap = [" ", " ", ",", " \t"][rng.below(4)]
    tail = ["", "", "\r", " ", "{gap}-3{gap}pine"][rng.below(5)]
    [reach, reach, 600].map(most => any_number(edit rng, most)).join(gap) + tail
  })

  expected = lines.filter_map(line => parse_line(line).map(rounded))
  found = read_in_pieces(lines.join("\n"), 2000)
  expect found.sorted_by(point => "{point}") == expected.sorted_by(point => "{point}")
}

test "the fast path reads elevations of four digits, and only as elevations" {
  (number, mm) =
    each(("8999.999", 8_999_999), ("1234.5", 1_234_500), ("-0499", -499_000), ("840", 840_000))
  text = concat(["1 2 {number}\n".repeat(16), [0; stride + shape_bytes]])
  var starts = [u32(0); block_points + stride + 1], points = Places(origin), known = Shapes()
  count = find_starts(text, 0, edit starts)
  expect known.read_elevations(text, starts[..count + 1], max_line_bytes, edit points).rows[0] == 0
  expect points.thirds[9] == u32(mm + places.depth_mm)
  expect known.read_heights(text, starts[..count + 1], max_line_bytes, edit points).rows[0]
    == 0xffff
}

test "a mixture of elevations is read as the general parser reads it" (seed: u64, count: u8) {
  var rng = random.new(seed)
  reach = [1000, 538_000, 20_000_000][rng.below(3)]
  lines = List
    .filled_by(count, _ => {
      gap = [" ", " ", ",", " \t"][rng.below(4)]
      tail = ["", "", "\r", " ", "{gap}-3{gap}pine"][rng.below(5)]
      [reach, reach, [500, 9000][rng.below(2)]].map(most => any_number(edit rng, most)).join(gap)
        + tail
    })
    .filter(line => (parse_echo(line) is not none) catch :bad_elevation { false })

  expect echoes_in(lines.join("\n") + "\n")
    == lines.filter_map(line => parse_echo(line)).sorted_by(one => "{one}")
}

test "an elevation that's out of range is refused among others of its shape" {
  (usual, odd) = each(
    ("8999.9999", "9000.0001"),
    ("1000", "9999"),
    ("-499.9999", "-500.0001"),
    ("-0100", "-1100"),
    ("00100", "10100"),
  )
  others = "1 2 {usual}\n".repeat(20)
  expect echoes_in("{others}1 2 {odd}\n{others}") fails Damage {
    place: :line(21),
    flaw: :bad_elevation,
  }
}
