// Makes up a scan of a square estate, for trying the program at any size. Pines stand in rough
// rows, and a lake in the middle reflects no pulses, which leaves empty tiles. Everything is worked
// out from its position, so nothing has to be stored, and both orders have just the same points.
import io
import ./grid { Point }
import ./las_writer

// In meters. A wider estate would have more points than the LAS header can count.
pub type Width = Int where 1 <= it <= 16_000

const corner = Point { x: 512_000_000, y: 6_710_000_000, height: 0 }
const pulse_gap_mm = 250
const pulses_across_strip = 800
const pine_gap_mm = 4000
const max_lean_mm = 500
const crown_radius_mm = 2000
const shortest_cm = 1600
const tallest_cm = 2400

pub fn write_scan(width: Width, is_shuffled: Bool, add: fn([u8]) fails io.Error) {
  side = width * 1000 / pulse_gap_mm
  var count = 0
  each_pulse_as_flown(side, (row, column) => { count += Int(not is_lake(side, row, column)) })
  far_corner = Point { x: corner.x + width * 1000, y: corner.y + width * 1000, height: tallest_cm }
  add(las_writer.new_header(u32(count), corner, far_corner))

  each_pulse(side, is_shuffled, (row, column) => {
    if not is_lake(side, row, column) { add(las_writer.new_record(echo(row, column), corner)) }
  })
}

fn each_pulse<E>(side: Int, is_shuffled: Bool, visit: fn(Int, Int) fails E) fails E {
  if is_shuffled { each_pulse_shuffled(side, visit) } else { each_pulse_as_flown(side, visit) }
}

// The aircraft flies north along one strip, and back south along the next.
fn each_pulse_as_flown<E>(side: Int, visit: fn(Int, Int) fails E) fails E {
  for west in 0..side by pulses_across_strip {
    is_northward = west / pulses_across_strip % 2 == 0
    for step in 0..side {
      row = if is_northward { step } else { side - 1 - step }
      for column in west..min(west + pulses_across_strip, side) { visit(row, column) }
    }
  }
}

// Steps of the golden ratio spread every tile's points over the whole file, so that no tile is
// complete until nearly the end. A step that shares no factor with the total visits each pulse
// once.
fn each_pulse_shuffled<E>(side: Int, visit: fn(Int, Int) fails E) fails E {
  total = side * side
  var step = total * 618_033_989 / 1_000_000_000, pulse = 0
  while step.gcd(total) != 1 { step += 1 }
  for _ in 0..total {
    visit(pulse / side, pulse % side)
    pulse = (pulse + step) % total
  }
}

fn is_lake(side: Int, row: Int, column: Int) -> Bool {
  squared_length(row - side / 2, column - side / 2) < (side / 5).pow(2)
}

fn squared_length(north: Int, east: Int) -> Int { north * north + east * east }

// Returns where a pulse lands. One in sixteen finds a gap between the needles, and goes deeper.
fn echo(row: Int, column: Int) -> Point {
  x = corner.x + column * pulse_gap_mm + noise(row, column, :pulse_x, pulse_gap_mm)
  y = corner.y + row * pulse_gap_mm + noise(row, column, :pulse_y, pulse_gap_mm)
  height = canopy_height(x, y)
  depth = if noise(row, column, :gap, 16) == 0 { height / 4 } else { height / 50 }
  Point { x, y, height: u16(height - noise(row, column, :depth, depth + 1)) }
}

// Only the four nearest pines can reach a place. A crown is a cone that falls 2 m for each meter
// out.
fn canopy_height(x: Int, y: Int) -> Int {
  var height = 0
  for nearby in 0..4 {
    top = treetop(
      (y - corner.y) / pine_gap_mm + nearby / 2,
      (x - corner.x) / pine_gap_mm + nearby % 2,
    )
    squared = squared_length(top.y - y, top.x - x)
    if squared <= crown_radius_mm * crown_radius_mm {
      height = max(height, top.height - squared.isqrt() / 5)
    }
  }

  height
}

fn treetop(row: Int, column: Int) -> Point {
  Point {
    x: corner.x + column * pine_gap_mm + noise(row, column, :pine_x, 2 * max_lean_mm) - max_lean_mm,
    y: corner.y + row * pine_gap_mm + noise(row, column, :pine_y, 2 * max_lean_mm) - max_lean_mm,
    height: u16(shortest_cm + noise(row, column, :pine_height, tallest_cm - shortest_cm)),
  }
}

type Purpose = pulse_x | pulse_y | gap | depth | pine_x | pine_y | pine_height

// Returns a number below `limit` that looks random, by SplitMix64's mixing function.
fn noise(row: Int, column: Int, purpose: Purpose, limit: Int) -> Int {
  var bits = u64((row << 32) | (column << 8) | Int(purpose)) *% 0x9e37_79b9_7f4a_7c15
  bits = (bits ^ (bits >> 30)) *% 0xbf58_476d_1ce4_e5b9
  bits = (bits ^ (bits >> 27)) *% 0x94d0_49bb_1331_11eb
  Int(bits.mul_high(u64(limit)))
}
