// The ground under each cell, worked out from the levels of the patches around it.
import ./block { Block }
import ./damage { Damage }
import ./echo { Echo, Echoes, Elevation }
import ./grid { Point }
import ./patches { Gauges, Page, Patch, Patching, Spot, Width, page_side }
import ./places { absent, block_points, depth_mm }
import ./square_set { SquareSet }
import ./summary { Summary }

// Each page also has the patches that touch it, so that a cell only needs its own page.
const stride = page_side + 2
const page_levels = stride * stride
pub const page_bytes = page_levels * 4

// From the first of a block of three by three to the last.
const nine_levels = 2 * stride + 3

// A shuffled scan's levels aren't in the cache, so they're asked for this many places ahead.
const lookahead = 16

// A patch's level is an Elevation, or this.
const no_level = i32.min_value()

pub type Ground {
  patching: Patching,
  pages: SquareSet<Page>,
  levels: List<i32>,

  // The points that it was worked out from. A later pass has to read the same ones.
  pub readonly summary: Summary,
}

pub fn Ground.new(patching: Patching, stripes: [Gauges], summary: Summary) -> Ground {
  is_classed = stripes.any(gauges => gauges.has_ground_points)
  var pages = SquareSet<Page>(), levels = List<i32>()
  for gauges in stripes {
    for page in gauges.pages.squares { _ = pages.add(page) }
  }

  levels.reserve_exact(pages.squares.size * page_levels)
  for page in pages.squares {
    for row in -1..=page_side {
      for column in -1..=page_side {
        patch = Patch { row: page.row * page_side + row, column: page.column * page_side + column }
        level = stripes[patch.stripe()].get(patch).level(is_classed)
        levels.push(if level is some(mm) { i32(mm) } else { no_level })
      }
    }
  }

  Ground { patching, pages, levels, summary }
}

pub fn Ground.page_count(self) -> Size { @pages.squares.size }

// Fills the block with the echoes' heights, and leaves out those whose cells have no ground. They
// have to be among those that were gauged.
pub simd fn Ground.subtract(self, echoes: Echoes, edit points: Block) fails Damage {
  points.far.clear()
  edit near = points.near
  near = echoes.near
  spots = @patching.locate_block(near)

  var firsts: [Size; block_points + lookahead] = [0; block_points + lookahead]
  for place in 0..near.size {
    if near.easts[place] != absent { firsts[place] = @first_level(spots.get(place).patch) }
  }

  for place in 0..near.size {
    for row in 0..3 {
      @levels.prefetch(firsts[place + lookahead] + row * (stride + 1))
    }

    if near.easts[place] == absent { continue }
    if @under(spots.get(place), firsts[place]) is some(ground) {
      height = echoes.elevation_at(place) - ground
      if height.abs() > depth_mm {
        fail too_far_from_ground(echoes.get(place) else panic("it isn't absent"))
      }

      near.thirds[place] = u32(depth_mm + height)
    } else {
      near.clear(place)
    }
  }

  for found in echoes.far {
    spot = @patching.locate(found.x, found.y)
    ground = @under(spot, @first_level(spot.patch)) else continue
    height = grid.height_of(found.elevation - ground) else fail too_far_from_ground(found)
    points.far.push(Point { x: found.x, y: found.y, height })
  }
}

fn too_far_from_ground(found: Echo) -> Damage {
  Damage { place: :position(found.x, found.y), flaw: :far_from_ground }
}

// Returns where the nine levels around the patch begin.
inline fn Ground.first_level(self, patch: Patch) -> Size fails Damage {
  page = @pages.position(patch.page()) else fail Damage { flaw: :changed }
  (row, column) = patch.in_page()
  Int(page) * page_levels + row * stride + column
}

// Returns none if the cell has no ground.
inline fn Ground.under(self, spot: Spot, first_level: Size) -> Elevation? {
  blend(@levels[first_level..][..nine_levels], @patching.width, spot.north, spot.east)
}

// Returns the ground of a cell in the middle one of nine patches. `block` begins with the south
// west one's level, and its rows are `stride` apart.
inline fn blend(block: [i32], width: Width, north: Int, east: Int) -> Elevation? {
  require block.size == nine_levels, 0 <= north < width, 0 <= east < width

  spec all_weights = sum_of_nine(block, width, north, east, is_total: false)
  claim (result is none) == (all_weights == 0)
  claim if result is some(mm) {
    mm * all_weights
      <= sum_of_nine(block, width, north, east, is_total: true)
      < (mm + 1) * all_weights
  }

  // A cell whose own patch has a level always has ground, so a scan with no classes loses no point.
  claim if block[stride + 1] != no_level { result is not none }

  (row, row_weights) = nearest_two(width, north)
  (column, column_weights) = nearest_two(width, east)
  first = row * stride + column
  south_west = share(block[first], row_weights[0] * column_weights[0])
  south_east = share(block[first + 1], row_weights[0] * column_weights[1])
  north_west = share(block[first + stride], row_weights[1] * column_weights[0])
  north_east = share(block[first + stride + 1], row_weights[1] * column_weights[1])
  weights = south_west.weight + south_east.weight + north_west.weight + north_east.weight
  total = south_west.total + south_east.total + north_west.total + north_east.total
  prove weights == all_weights and total == sum_of_nine(block, width, north, east, is_total: true)

  if weights == 0 { none } else { total.floor_div(weights) }
}

// What one patch adds to a weighted mean.
data Share { weight: Int, total: Int }

inline fn share(level: i32, nearness: Int) -> Share {
  weight = if level == no_level { 0 } else { nearness }
  Share { weight, total: weight * level }
}

// Of three patches in a line, only two can be less than a width from a cell of the middle one. This
// returns the first of them, and their weights. Those count in half cells, so they're exact.
inline fn nearest_two(width: Width, cell: Int) -> (Int, [Int; 2]) {
  proved require 0 <= cell < width

  claim 0 <= result.0 <= 1
    and weight_along(width, result.0 - 1, cell) == result.1[0]
    and weight_along(width, result.0, cell) == result.1[1]
    and weight_along(width, if result.0 == 0 { 1 } else { -1 }, cell) == 0

  from_middle = 2 * cell + 1 - width
  from_first = if from_middle < 0 { from_middle + 2 * width } else { from_middle }
  (Int(from_middle >= 0), [2 * width - from_first, from_first])
}

// Raising every level raises the ground by just as much, so no height changes.
pub proof fn the_ground_rises_with_the_levels(
  block: [i32],
  raised: [i32],
  rise: Int,
  width: Width,
  north: Int,
  east: Int,
) {
  require block.size == nine_levels,
    raised.size == nine_levels,
    0 <= north < width,
    0 <= east < width
  require every at in 0..nine_levels {
    if block[at] == no_level {
      raised[at] == no_level
    } else {
      raised[at] != no_level and raised[at] == block[at] + rise
    }
  }

  claim if blend(block, width, north, east) returns before
      and blend(raised, width, north, east) returns after {
    if before is some(mm) { after is some(higher) and higher == mm + rise } else { after is none }
  }

  weights = sum_of_nine(block, width, north, east, is_total: false)
  prove sum_of_nine(raised, width, north, east, is_total: false) == weights
  prove sum_of_nine(raised, width, north, east, is_total: true)
    == sum_of_nine(block, width, north, east, is_total: true) + rise * weights
}

// Adds up the weights of the patches that have levels, or with `is_total`, the weighted levels.
spec fn sum_of_nine(block: [i32], width: Int, north: Int, east: Int, is_total: Bool) -> Int {
  require block.size == nine_levels

  sum_of_three(block, 0, weight_along(width, -1, north), width, east, is_total)
    + sum_of_three(block, stride, weight_along(width, 0, north), width, east, is_total)
    + sum_of_three(block, 2 * stride, weight_along(width, 1, north), width, east, is_total)
}

spec fn sum_of_three(
  block: [i32],
  first: Int,
  row_weight: Int,
  width: Int,
  east: Int,
  is_total: Bool,
) -> Int {
  require 0 <= first <= block.size - 3

  term(block[first], row_weight * weight_along(width, -1, east), is_total)
    + term(block[first + 1], row_weight * weight_along(width, 0, east), is_total)
    + term(block[first + 2], row_weight * weight_along(width, 1, east), is_total)
}

spec fn term(level: Int, weight: Int, is_total: Bool) -> Int {
  if level == no_level { 0 } else if is_total { weight * level } else { weight }
}

// The patch's width less the distance between its middle and the cell's, in half cells. The cell is
// in patch 0.
spec fn weight_along(width: Int, patch: Int, cell: Int) -> Int {
  max(2 * width - ((2 * patch + 1) * width - (2 * cell + 1)).abs(), 0)
}
