// What a scan of elevations shows of each patch's level, while it's still being read.
//
// Patches are kept in square pages, and there's only a page where there are points.
import ./divisor { Divisor, a_divisor_is_exact }
import ./echo { Elevation }
import ./grid { CellSize, Coordinate }
import ./places { Edge, Places, block_points, square_mm }
import ./square_set { Square, SquareSet }

pub const max_width = 256

const page_bits = 3
pub const page_side = 1 << page_bits
const page_patches = page_side * page_side

// Pages are dealt out to stripes, so that several workers can add to them at once.
pub const stripe_count = 16

// A stripe allocates this many pages at a time, so that adding one never moves the others.
const slab_pages = 64
const slab_patches = slab_pages * page_patches

// It's given up to this many gauges at a time.
pub const batch_gauges = 256

// A Gauge is two Ints.
pub const page_bytes = page_patches * 16
pub const slab_bytes = slab_pages * page_bytes

// In cells.
pub type Width = Int where 1 <= it <= max_width

pub data Patching { cell_mm: CellSize, width: Width }

// Rows and columns of patches are counted from the map's origin.
pub data Patch { row: Int, column: Int }

// A cell's patch, and its row and column within that patch.
pub data Spot { patch: Patch, north: Int, east: Int }

pub fn Patching.locate(self, x: Coordinate, y: Coordinate) -> Spot {
  claim @is_spot_of(result, x, y)

  (row, column) = (y.floor_div(@cell_mm), x.floor_div(@cell_mm))
  Spot {
    patch: Patch { row: row.floor_div(@width), column: column.floor_div(@width) },
    north: row.floor_mod(@width),
    east: column.floor_mod(@width),
  }
}

// The spots of a block's places. Those that are absent have meaningless ones.
pub type Spots { rows: Line, columns: Line }

// Along one axis, each place's patch is counted from `first_patch`.
data Line {
  first_patch: Int,
  patches: [u32; block_points] = [0; block_points],
  cells: [u8; block_points] = [0; block_points],
}

// Does what `locate` does, with vectors.
pub simd fn Patching.locate_block(self, points: Places) -> Spots {
  claim every place in 0..block_points {
    if points.easts[place] < square_mm and points.norths[place] < square_mm {
      @is_spot_of(result.get(place), points.x_at(place), points.y_at(place))
    }
  }

  Spots {
    rows: @locate_along(points.south, points.norths),
    columns: @locate_along(points.west, points.easts),
  }
}

pub inline fn Spots.get(self, place: Int) -> Spot {
  Spot {
    patch: Patch {
      row: @rows.first_patch + @rows.patches[place],
      column: @columns.first_patch + @columns.patches[place],
    },
    north: @rows.cells[place],
    east: @columns.cells[place],
  }
}

// A place that's absent may wrap.
inline fn Patching.locate_along(self, edge: Edge, distances: [u32; block_points]) -> Line {
  claim every place in 0..block_points { @has_located(result, place, edge, distances[place]) }

  // A cell that's wider than the block's square is treated as if it were just that wide, and ended
  // in the same place.
  cell_mm = min(@cell_mm, square_mm)
  lead_mm = u32(max(edge.floor_mod(@cell_mm) - (@cell_mm - cell_mm), 0))
  first_cell = edge.floor_div(@cell_mm)
  lead_cells = u32(first_cell.floor_mod(@width))
  (by_cell, by_width) = (Divisor(cell_mm), Divisor(@width))
  var line = Line { first_patch: first_cell.floor_div(@width) }
  for place in 0..block_points {
    invariant line.first_patch == first_cell.floor_div(@width)

    // Each pass leaves the earlier places as they were.
    invariant every done in 0..place { @has_located(line, done, edge, distances[done]) }

    cell = by_cell.divide(distances[place] +% lead_mm) +% lead_cells
    patch = by_width.divide(cell)
    line.patches[place] = patch
    line.cells[place] = u8.wrap(cell -% patch *% u32(@width))
    prove if distances[place] < square_mm {
      @is_in_cell(edge + distances[place], line.first_patch + patch, line.cells[place])
    } by {
      a_divisor_is_exact(by_cell, cell_mm, distances[place] +% lead_mm)
      a_divisor_is_exact(by_width, @width, cell)
    }
  }

  line
}

// A square of patches. Rows and columns of pages are counted from the map's origin too.
pub data Page { row: Int, column: Int }

pub Page is Square {
  fn row_and_column(self) -> (Int, Int) { (@row, @column) }
}

pub inline fn Patch.page(self) -> Page {
  Page { row: @row >> page_bits, column: @column >> page_bits }
}

pub inline fn Patch.stripe(self) -> Int {
  page = @page()
  4 * (page.row & 3) + (page.column & 3)
}

// Its row and column in its page.
pub inline fn Patch.in_page(self) -> (Int, Int) {
  (@row & (page_side - 1), @column & (page_side - 1))
}

// Sums up some points of one patch. `mm` is the total of those that are classed as ground, or if
// there are none, the lowest elevation. By default it has no points.
pub type Gauge { ground_points: Size = 0, mm: Int = Int.max_value() }

pub inline fn Gauge.of(elevation: Elevation, is_ground: Bool) -> Gauge {
  claim result.sums_up([(elevation, is_ground)])

  Gauge { ground_points: Int(is_ground), mm: elevation }
}

pub inline fn Gauge.merge(self, other: Gauge) -> Gauge {
  mm = match (@ground_points > 0, other.ground_points > 0) {
    (true, true) => @mm + other.mm
    (true, false) => @mm
    (false, true) => other.mm
    (false, false) => min(@mm, other.mm)
  }

  Gauge { ground_points: @ground_points + other.ground_points, mm }
}

// `is_classed` says whether any point in the whole scan is classed as ground.
pub fn Gauge.level(self, is_classed: Bool) -> Elevation? {
  if @ground_points > 0 { return @mm.floor_div(@ground_points) }
  if is_classed or @mm == Int.max_value() { none } else { @mm }
}

// The gauges of the patches in one stripe.
pub type Gauges {
  pub readonly pages: SquareSet<Page> = SquareSet(),
  slabs: List<List<Gauge>> = [],
  pub readonly has_ground_points: Bool = false,
}

pub fn Gauges.new() -> Gauges { Gauges {} }

// Returns how many more pages that took.
pub simd fn Gauges.add(edit self, batch: [(Patch, Gauge)]) -> Int {
  require batch.size <= batch_gauges

  // A shuffled scan's gauges aren't in the cache, so they're all asked for before any is used.
  pages_before = @pages.squares.size
  var indexes: [Size; batch_gauges] = [0; batch_gauges]
  for k, (patch, _) in batch {
    at = index_of(patch, @pages.position(patch.page()) else @add_page(patch.page()))
    @slabs[at / slab_patches].prefetch(at % slab_patches)
    indexes[k] = at
  }

  for k, (_, gauge) in batch {
    edit kept = @slabs[indexes[k] / slab_patches][indexes[k] % slab_patches]
    kept = kept.merge(gauge)
    @has_ground_points |= gauge.ground_points > 0
  }

  @pages.squares.size - pages_before
}

fn Gauges.add_page(edit self, page: Page) -> u32 {
  position = @pages.add(page)
  if position % slab_pages == 0 { @slabs.push(List.filled(slab_patches, Gauge {})) }
  position
}

pub fn Gauges.get(self, patch: Patch) -> Gauge {
  at = index_of(patch, @pages.position(patch.page()) else return Gauge {})
  @slabs[at / slab_patches][at % slab_patches]
}

inline fn index_of(patch: Patch, page: Size) -> Size {
  (row, column) = patch.in_page()
  page * page_patches + row * page_side + column
}

// Gauges can be merged in any order and any grouping, and give the gauge of all their points.
pub proof fn merging_loses_nothing(
  a: Gauge,
  b: Gauge,
  first: [(Elevation, Bool)],
  second: [(Elevation, Bool)],
) {
  require a.sums_up(first), b.sums_up(second)

  claim if a.merge(b) returns merged { merged.sums_up(first + second) }
}

pub proof fn a_level_follows_the_rule(gauge: Gauge, points: [(Elevation, Bool)], is_classed: Bool) {
  require gauge.sums_up(points)

  spec count = points.count(point => point.1)
  spec level = gauge.level(is_classed)
  claim if is_classed { (level is none) == (count == 0) }
  claim if is_classed and level is some(mm) {
    mm * count <= ground_total(points) < (mm + 1) * count
  }

  claim if not is_classed and count == 0 {
    if level is some(mm) { is_lowest(mm, points) } else { points.is_empty() }
  }
}

// Each point is its elevation, and whether it's classed as ground.
spec fn Gauge.sums_up(self, points: [(Elevation, Bool)]) -> Bool {
  @ground_points == points.count(point => point.1)
    and if @ground_points > 0 {
      @mm == ground_total(points)
    } else if points.is_empty() {
      @mm == Int.max_value()
    } else {
      is_lowest(@mm, points)
    }
}

spec fn ground_total(points: [(Elevation, Bool)]) -> Int {
  points.filter(point => point.1).sum(point => Int(point.0))
}

spec fn is_lowest(mm: Int, points: [(Elevation, Bool)]) -> Bool {
  (any point in points { point.0 == mm }) and every point in points { mm <= point.0 }
}

spec fn Patching.is_spot_of(self, spot: Spot, x: Int, y: Int) -> Bool {
  @is_in_cell(y, spot.patch.row, spot.north) and @is_in_cell(x, spot.patch.column, spot.east)
}

spec fn Patching.has_located(self, line: Line, place: Int, edge: Int, distance: Int) -> Bool {
  require 0 <= place < block_points

  distance >= square_mm
    or @is_in_cell(edge + distance, line.first_patch + line.patches[place], line.cells[place])
}

// Along one axis, the coordinate lies in that cell of that patch.
spec fn Patching.is_in_cell(self, mm: Int, patch: Int, cell: Int) -> Bool {
  0 <= cell < @width and 0 <= mm - (patch * @width + cell) * @cell_mm < @cell_mm
}
