part of shapes

// What the four digits from `at` become.
spec fn group_of(digits: [u8], at: Int) -> Int {
  require 0 <= at <= digits.size - 4

  weight = if at % columns is 8 | 20 | 28 { 128 } else { 100 }
  weight * two_digits(digits, at) + two_digits(digits, at + 2)
}

proof fn line_is_exact(
  shapes: Shapes,
  third: Third,
  points: Places,
  line: Int,
  groups: [Row; 8],
  k: masks.Lane16,
) {
  spec (at, flags) = (line * columns, shapes.flags[line])
  spec x = groups[0][k] *% 1_000_000 +% millimeters(groups[1][k], groups[2][k])
  spec y = groups[3][k] *% 1_000_000 +% millimeters(groups[4][k], groups[5][k])
  spec km = shapes.kilometers_of(line, third)
  spec height = km *% 1_000_000 +% millimeters(groups[6][k], groups[7][k])

  require 0 <= line < block_points
  require every j in 0..8 { groups[j][k] == group_of(shapes.digits, at + 4 * j) }
  require points.easts[line] == signed(x, flags & 1) -% u32.wrap(points.west)
  require points.norths[line] == signed(y, flags & 2) -% u32.wrap(points.south)
  require points.thirds[line] == signed(height, flags & 4) +% depth_mm

  claim is_in_doubt(groups, k, flags, height, third, first_km(points.west), first_km(points.south))
    or shapes.is_converted(line, third, points)

  groups_make_a_number(shapes.digits, at, groups[0][k], groups[1][k], groups[2][k])
  groups_make_a_number(shapes.digits, at + 12, groups[3][k], groups[4][k], groups[5][k])
  coordinate_is_exact(groups[0][k], groups[1][k], groups[2][k], flags & 1, points.west)
  coordinate_is_exact(groups[3][k], groups[4][k], groups[5][k], flags & 2, points.south)
  height_is_exact(shapes.digits, at + 24, km, groups[6][k], groups[7][k], flags & 4, third)
}

// The length that the last two of a number's groups stand for, in hundredths of a millimeter.
spec fn length_of(decimeters: u32, rest: u32) -> Int {
  10_000 * decimeters + 100 * (rest / 128) + rest % 128
}

spec fn are_in_range(decimeters: u32, rest: u32) -> Bool {
  decimeters < 10_000 and rest / 128 < 100 and rest % 128 < 100
}

proof fn groups_make_a_number(digits: [u8], at: Int, km: u32, decimeters: u32, rest: u32) {
  require 0 <= at <= digits.size - 12, at % columns is 0 | 12, every value in digits { value <= 9 }
  require km == group_of(digits, at),
    decimeters == group_of(digits, at + 4),
    rest == group_of(digits, at + 8)

  claim km < 10_000 and are_in_range(decimeters, rest)
  claim twelve_digits(digits, at) == 100_000_000 * km + length_of(decimeters, rest)
}

proof fn millimeters_are_nearest(decimeters: u32, rest: u32) {
  require are_in_range(decimeters, rest)

  claim millimeters(decimeters, rest) <= 1_000_000
  claim is_tie(rest)
    or is_nearest(millimeters(decimeters, rest), length_of(decimeters, rest), false)
}

proof fn coordinate_is_exact(km: u32, decimeters: u32, rest: u32, minus: u32, edge: places.Edge) {
  spec distance = signed(km *% 1_000_000 +% millimeters(decimeters, rest), minus) -% u32.wrap(edge)

  require km < 10_000, are_in_range(decimeters, rest)

  claim if signed(km, minus) -% first_km(edge) <= square_km and not is_tie(rest) {
    distance < square_mm
      and is_nearest(edge + distance, 100_000_000 * km + length_of(decimeters, rest), minus != 0)
  }

  millimeters_are_nearest(decimeters, rest)
}

proof fn height_is_exact(
  digits: [u8],
  at: Int,
  km: u32,
  decimeters: u32,
  rest: u32,
  minus: u32,
  third: Third,
) {
  spec size = km *% 1_000_000 +% millimeters(decimeters, rest)
  spec stored = signed(size, minus) +% depth_mm

  require km <= 9,
    0 <= at <= digits.size - 8,
    at % columns == 24,
    every value in digits { value <= 9 }
  require decimeters == group_of(digits, at), rest == group_of(digits, at + 4)

  claim if size < limit_mm(third, minus) and not is_tie(rest) {
    is_inside_range(stored - depth_mm, third)
      and is_nearest(stored - depth_mm, 100_000_000 * km + eight_digits(digits, at), minus != 0)
  }
}
