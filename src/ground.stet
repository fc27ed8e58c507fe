// The ground under each cell, worked out from the levels of the patches around it.
import ./block { Block, absent, block_points, depth_mm }
import ./damage { Damage }
import ./echo { Echo, Echoes, Elevation }
import ./grid { Point }
import ./patches { Gauges, Patch, Patching, Spot, Width, page_side }
import ./tile_counts { TileCounts }

// Each page also has the patches that touch it, so that a cell only needs its own page.
const stride = page_side + 2
const page_levels = stride * stride
pub const page_bytes = page_levels * 4

// From the first of a block of three by three to the last.
const nine_levels = 2 * stride + 3

// A patch's level is an Elevation, or this.
const no_level = i32.min_value()

pub type Ground {
  patching: Patching,
  pages: TileCounts,
  levels: List<i32>,

  // The points that it was worked out from. A later pass has to read the same ones.
  pub readonly points: Int,
  pub readonly checksum: u32,
}

pub fn Ground.new(patching: Patching, stripes: [Gauges], points: Int, checksum: u32) -> Ground {
  is_classed = stripes.any(gauges => gauges.has_ground_points)
  var pages = TileCounts(), levels = List<i32>()
  for gauges in stripes {
    for page in gauges.pages.tiles { pages.add(page, 0) }
  }

  levels.reserve_exact(pages.tiles.size * page_levels)
  for page in pages.tiles {
    for row in -1..=page_side {
      for column in -1..=page_side {
        patch = Patch { row: page.row * page_side + row, column: page.column * page_side + column }
        level = stripes[patch.stripe()].get(patch).level(is_classed)
        levels.push(if level is some(mm) { i32(mm) } else { no_level })
      }
    }
  }

  Ground { patching, pages, levels, points, checksum }
}

pub fn Ground.page_count(self) -> Size { @pages.tiles.size }

// Fills the block with the echoes' heights, and leaves out those whose cells have no ground. They
// have to be among those that were gauged.
pub simd fn Ground.subtract(self, echoes: Echoes, edit points: Block) fails Damage {
  points = echoes.near
  spots = @patching.locate_block(points)

  // A shuffled scan's levels aren't in the cache, so they're all asked for before any is used.
  var firsts: [Size; block_points] = [0; block_points]
  for place in 0..points.size {
    if points.easts[place] == absent { continue }
    first = @first_level(spots.get(place).patch)
    @levels.prefetch(first)
    @levels.prefetch(first + nine_levels - 1)
    firsts[place] = first
  }

  for place in 0..points.size {
    if points.easts[place] == absent { continue }
    if @under(spots.get(place), firsts[place]) is some(ground) {
      height = echoes.elevation_at(place) - ground
      if height.abs() > depth_mm {
        fail too_far_from_ground(echoes.get(place) else panic("it isn't absent"))
      }

      points.heights[place] = u32(depth_mm + height)
    } else {
      points.set(place, none)
    }
  }

  for found in echoes.far {
    spot = @patching.locate(found.x, found.y)
    ground = @under(spot, @first_level(spot.patch)) else continue
    height = grid.height_of(found.elevation - ground) else fail too_far_from_ground(found)
    points.far.push(Point { x: found.x, y: found.y, height })
  }
}

fn too_far_from_ground(found: Echo) -> Damage {
  Damage { place: :position(found.x, found.y), flaw: :far_from_ground }
}

// Returns where the nine levels around the patch begin.
inline fn Ground.first_level(self, patch: Patch) -> Size fails Damage {
  page = @pages.position(patch.page()) else fail Damage { flaw: :changed }
  (row, column) = patch.in_page()
  Int(page) * page_levels + row * stride + column
}

// Returns none if the cell has no ground.
inline fn Ground.under(self, spot: Spot, first_level: Size) -> Elevation? {
  blend(@levels[first_level..][..nine_levels], @patching.width, spot.north, spot.east)
}

// Returns the ground of a cell in the middle one of nine patches. `block` begins with the south
// west one's level, and its rows are `stride` apart.
inline fn blend(block: [i32], width: Width, north: Int, east: Int) -> Elevation? {
  (row, row_weights) = nearest_two(width, north)
  (column, column_weights) = nearest_two(width, east)
  var total = 0, weights = 0
  for j in 0..2 {
    for k in 0..2 {
      level = block[(row + j) * stride + column + k]
      weight = if level == no_level { 0 } else { row_weights[j] * column_weights[k] }
      total += weight * level
      weights += weight
    }
  }

  if weights == 0 { none } else { total.floor_div(weights) }
}

// Of three patches in a line, only two can be less than a width from a cell of the middle one. This
// returns the first of them, and their weights. Those count in half cells, so they're exact.
inline fn nearest_two(width: Width, cell: Int) -> (Int, [Int; 2]) {
  from_middle = 2 * cell + 1 - width
  from_first = if from_middle < 0 { from_middle + 2 * width } else { from_middle }
  (Int(from_middle >= 0), [2 * width - from_first, from_first])
}
