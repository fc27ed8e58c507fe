// The ground under each cell, worked out from the levels of the patches around it.
import ./block { Block }
import ./damage { Damage }
import ./echo { Echo, Elevation }
import ./grid { Point }
import ./patches { Gauges, Patch, Patching, Width, page_side }
import ./tile_counts { TileCounts }

// Each page also has the patches that touch it, so that a cell only needs its own page.
const stride = page_side + 2
const page_levels = stride * stride
pub const page_bytes = page_levels * 4

// A patch's level is an Elevation, or this.
const no_level = i32.min_value()

pub type Ground {
  patching: Patching,
  pages: TileCounts,
  levels: List<i32>,

  // The points that it was worked out from. A later pass has to read the same ones.
  pub readonly points: Int,
  pub readonly checksum: u32,
}

pub fn Ground.new(patching: Patching, gauges: Gauges, points: Int, checksum: u32) -> Ground {
  var levels = List<i32>()
  levels.reserve_exact(gauges.pages.tiles.size * page_levels)
  for page in gauges.pages.tiles {
    for row in -1..=page_side {
      for column in -1..=page_side {
        patch = Patch { row: page.row * page_side + row, column: page.column * page_side + column }
        levels.push(if gauges.level(patch) is some(level) { i32(level) } else { no_level })
      }
    }
  }

  Ground { patching, pages: gauges.pages, levels, points, checksum }
}

pub fn Ground.page_count(self) -> Size { @pages.tiles.size }

// Fills the block with the echoes' heights, and leaves out those whose cells have no ground.
pub fn Ground.subtract(self, echoes: [Echo], edit points: Block) fails Damage {
  points.begin(echoes.size)
  for place, found in echoes {
    points.set(place, if @under(found) is some(ground) { above(found, ground) } else { none })
  }
}

// Returns none if the echo's cell has no ground. It has to be one of those that were gauged.
inline fn Ground.under(self, found: Echo) -> Elevation? fails Damage {
  (row, north) = @patching.locate(found.y)
  (column, east) = @patching.locate(found.x)
  patch = Patch { row, column }
  page = @pages.position(patch.page()) else fail Damage { flaw: :changed }
  (page_row, page_column) = patch.in_page()
  block = @levels[Int(page) * page_levels + page_row * stride + page_column..][..2 * stride + 3]
  blend(block, @patching.width, north, east)
}

// Returns the ground of a cell in the middle one of nine patches. `block` begins with the south
// west one's level, and its rows are `stride` apart.
inline fn blend(block: [i32], width: Width, north: Int, east: Int) -> Elevation? {
  (row, row_weights) = nearest_two(width, north)
  (column, column_weights) = nearest_two(width, east)
  var total = 0, weights = 0
  for j in 0..2 {
    for k in 0..2 {
      level = block[(row + j) * stride + column + k]
      weight = if level == no_level { 0 } else { row_weights[j] * column_weights[k] }
      total += weight * level
      weights += weight
    }
  }

  if weights == 0 { none } else { total.floor_div(weights) }
}

// Of three patches in a line, only two can be less than a width from a cell of the middle one. This
// returns the first of them, and their weights. Those count in half cells, so they're exact.
inline fn nearest_two(width: Width, cell: Int) -> (Int, [Int; 2]) {
  from_middle = 2 * cell + 1 - width
  from_first = if from_middle < 0 { from_middle + 2 * width } else { from_middle }
  (Int(from_middle >= 0), [2 * width - from_first, from_first])
}

inline fn above(found: Echo, ground: Elevation) -> Point fails Damage {
  height = grid.height_of(found.elevation - ground)
    else fail Damage { place: :position(found.x, found.y), flaw: :far_from_ground }

  Point { x: found.x, y: found.y, height }
}
