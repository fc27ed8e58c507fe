// Inputs that several modules' tests share.
import random
import ./block { Block }
import ./echo { Echo, Echoes }
import ./grid { Grid, Point, Reading }
import ./las_files { LasFile, Record }
import ./locator { Frame, FrameSide }
import ./meters { Meters }
import ./model { Canopy }
import ./places { Doubts }
import ./raster { Level, Window }

// Heights are multiples of `step_cm`. With few of them, there are many ties.
pub table Relief | steps: Int | step_cm: Int {
  flat           | 1          | 500
  terraced       | 3          | 150
  rough          | 3000       | 1
  extreme        | 2          | 30_000
}

// Returns points in no order, in a square around the origin that's `2 * reach_m` meters across.
pub fn scatter(seed: u64, count: Size, reach_m: Int, relief: Relief) -> List<Point> {
  var rng = random.new(seed)
  List.filled_by(count, _ => Point {
    x: rng.between(-4 * reach_m, 4 * reach_m - 1) * 250,
    y: rng.between(-4 * reach_m, 4 * reach_m - 1) * 250,
    height: u16(rng.between(1, relief.steps) * relief.step_cm),
  })
}

// Of every 16 points, about `classed` are classed as ground.
pub table Terrain | base_mm: Int | classed: Int {
  shore           | -9000        | 0
  summit          | 8_900_000    | 0
  basin           | -490_000     | 8
  thicket         | 840_000      | 1
}

// The same, for a wood on a slope. They're at most 30 m from it, and it's at `base_mm` at the
// origin.
pub fn scatter_echoes(seed: u64, count: Size, reach_m: Int, terrain: Terrain) -> List<Echo> {
  var rng = random.new(seed)
  List.filled_by(count, _ => {
    (x, y) =
      (rng.between(-4 * reach_m, 4 * reach_m) * 250, rng.between(-1000 * reach_m, 1000 * reach_m))
    is_ground = rng.below(16) < terrain.classed
    height = rng.below(if is_ground { 900 } else { 30_000 })
    Echo { x, y, elevation: terrain.base_mm + x / 3 - y / 7 + height, is_ground }
  })
}

fn raster_of(canopy: Canopy, side: Int, direction: Int) -> List<Level> {
  tile = grid.Tile { row: 0, column: 0 }.neighbor(direction)
  List.filled_by(side * side, cell => {
    place = (tile.row * side + cell / side, tile.column * side + cell % side)
    if canopy.get(place) is some(height) { raster.level_of(u16(height)) } else { raster.empty }
  })
}

pub fn rim_of(side: Int, margin: Int, levels: [Level]) -> List<Level> {
  var rim = List<Level>()
  for row in 0..side {
    raster.add_to_rim(edit rim, margin, row, levels.chunk(row, side))
  }

  rim
}

// Fills the part of a window that comes from one tile's raster.
pub fn paste(edit window: Window, direction: Int, levels: [Level]) {
  side = window.side
  if direction != grid.middle {
    return window.paste_rim(direction, rim_of(side, window.margin, levels))
  }

  for row in 0..side { window.middle_row(row).copy_from(levels.chunk(row, side)) }
}

pub type Part = middle | margin | whole

// Returns the window around the tile at the origin, with that part of it filled.
pub fn window_of(canopy: Canopy, side: Int, margin: Int, part: Part = :whole) -> Window {
  var window = Window(side, margin)
  for direction in 0..9 {
    if part == :whole or (part == :middle) == (direction == grid.middle) {
      paste(edit window, direction, raster_of(canopy, side, direction))
    }
  }

  window
}

pub const origin = Point { x: 0, y: 0, height: 0 }

// By default it's so narrow that most tests have both points inside it and strays.
pub fn frame_of(layout: Grid, side: FrameSide = 3) -> Frame { Frame(layout, origin, side) }

// Rounds as README.md says that the program does.
pub fn rounded(reading: Reading) -> Point {
  height_mm = max(millimeters(reading.height), 0)
  Point { x: millimeters(reading.x), y: millimeters(reading.y), height: u16((height_mm + 5) / 10) }
}

fn millimeters(meters: F64) -> Int {
  (meters * 1000.0).round_half_even().to_int() else panic("a reading is in range")
}

pub fn as_text(points: [Point]) -> Text {
  points.map(point => "{point.x}e-3 {point.y}e-3 {point.height}e-2\n").join("")
}

// It's text, unless some are classed as ground. Then it's LAS.
pub fn echoes_as_file(echoes: [Echo]) -> List<u8> {
  if not echoes.any(found => found.is_ground) {
    return echoes
      .map(
        found => "{Meters.units(found.x)} {Meters.units(found.y)} {Meters.units(found.elevation)}\n"
      )
      .join("")
      .into_bytes()
  }

  LasFile { minor: 2, format: 0, records: echoes.map(Record.of_echo) }.bytes()
}

// A place for which there's none is left absent.
pub fn block_of(list: [Point?], center: Point = origin) -> Block {
  var points = Block(center)
  points.near.begin(list.size)
  points.settle(Doubts(), place => list[place])
  points
}

pub fn echoes_of(list: [Echo], center: Point = origin) -> Echoes {
  var echoes = Echoes(center)
  echoes.near.begin(list.size)
  echoes.settle(Doubts(), place => list[place])
  echoes
}
