import system { FakeDisk }
import ./damage { Damage }
import ./echo { Echo }
import ./fixtures { Relief, Terrain, scatter, scatter_echoes }
import ./grid { Point }
import ./ground { Ground }
import ./model { Rules }
import ./packing { Packing }
import ./patches { Patching }
import ./survey

with Fs, Disk, FileInfo, FileControl = FakeDisk.new()

const roomy = Shares {
  workers: 1,
  buffer_bytes: 9999,
  packing: Packing(1, 0, 64),
  batch_points: 60,
  batch_canopies: 9,
  bin_samples: 9,
  holds_every_sample: true,
  blocks: 999,
  block_samples: 4,
  raster_bytes: 99_999,
  trees: 999,
}

// With these, samples, rasters and trees are all spilled.
const cramped = Shares {
  workers: 3,
  buffer_bytes: 700,
  packing: Packing(1, 0, 16),
  batch_points: 20,
  batch_canopies: 1,
  bin_samples: 2,
  holds_every_sample: false,
  blocks: 3,
  block_samples: 2,
  raster_bytes: 150,
  trees: 2,
}

const usual = Rules { smoothing: 1, radius: 2, min_height_cm: 200 }

const cell_at_origin = Area { west: 0, south: 0, east: 1000, north: 1000 }

table Tiling     | side: Int | smoothing: Int | radius: Int {
  single_cells   | 1         | 1              | 1
  widest_margins | 2         | 2              | 2
  unsmoothed     | 4         | 0              | 1
  ordinary       | 4         | 1              | 3
  large          | 16        | 2              | 1
}

// An Outcome whose trees have been read back, each as its row, its column and its height.
data Found { trees: List<(Int, Int, Int)>, statistics: Statistics, coverage: Coverage }

// Cells are a meter wide, and groups have as many of them as `shares.packing` has. The last pass
// reads the `later` points, if there are any.
fn run(
  points: [Point],
  tile_side: Int,
  rules: Rules,
  shares: Shares,
  later: [Point]? = none,
  area: Area? = none,
) -> Found {
  Fs.files["scan"] = fixtures.as_text(points).into_bytes()
  file = io.open("scan")
  count_and_find(file, none, area, tile_side, rules, shares, () => {
    if later is some(changed) { Fs.files["scan"] = fixtures.as_text(changed).into_bytes() }
  })
}

// A scan that changes becomes `later` just before the pass that counts it, or the one that bins it.
type Edit = never_edited | before_counting(List<Echo>) | before_binning(List<Echo>)

fn run_elevations(
  echoes: [Echo],
  width: Int,
  shares: Shares,
  change: Edit = :never_edited,
  area: Area? = none,
) -> List<(Int, Int, Int)> {
  Fs.files["scan"] = fixtures.echoes_as_file(echoes)
  file = io.open("scan")
  limits = survey.Limits { workers: shares.workers, part_bytes: 999, buffer_bytes: 999, pages: 999 }

  ground =
    survey.find_ground(Scan(file), fixtures.origin, Patching { cell_mm: 1000, width }, limits)
  if change is :before_counting(later) { Fs.files["scan"] = fixtures.echoes_as_file(later) }
  count_and_find(file, ground, area, 4, usual, shares, () => {
    if change is :before_binning(later) { Fs.files["scan"] = fixtures.echoes_as_file(later) }
  }).trees
}

fn count_and_find(
  file: io.File,
  ground: read Ground?,
  optional_area: Area?,
  tile_side: Int,
  rules: Rules,
  shares: Shares,
  between: fn(),
) -> Found {
  layout = Grid { cell_mm: 1000, tile_side }
  method = Method {
    layout,
    smoothing_radius: rules.smoothing,
    peak_radius: rules.radius,
    min_height: u16(rules.min_height_cm),
  }

  limits = census.Limits {
    workers: shares.workers,
    part_bytes: 999,
    buffer_bytes: 999,
    tiles_per_worker: 9,
    tiles: 9999,
  }

  frame = fixtures.frame_of(layout)
  bounds = optional_area.map(area => method.bounds_for(area))
  tiles = census.count_points(open_scan(file, ground).within(bounds), frame, limits)
  between()
  packing = Packing(tile_side, tiles.tallest, 1 << shares.packing.place_bits)
  outcome = find_trees(
    open_scan(file, ground).within(bounds),
    frame,
    tiles,
    method,
    optional_area,
    Shares { ..shares, packing },
    ".",
  )
  var trees = List<(Int, Int, Int)>()
  outcome.trees.each(
    tiles,
    tile_side,
    tree => trees.push((tree.row, tree.column, Int(tree.height))),
  )
  Found { trees, statistics: outcome.statistics, coverage: outcome.coverage }
}

fn open_scan(file: read io.File, ground: read Ground?) -> Scan {
  if ground is some(found) { Scan(file).above(found) } else { Scan(file) }
}

fn all_at_once(points: [Point], rules: Rules) -> List<(Int, Int, Int)> {
  model.trees(model.canopy_of(points, 1000), rules)
}

// Its sides are a quarter of a meter apart, so they meet the cells' borders and their middles.
fn area_of(corner: (u8, u8), size: (u8, u8)) -> Area {
  (west, south) = (Int(corner.0) % 64 * 250 - 9000, Int(corner.1) % 64 * 250 - 9000)
  Area {
    west,
    south,
    east: west + 250 + Int(size.0) % 48 * 250,
    north: south + 250 + Int(size.1) % 48 * 250,
  }
}

fn expect_coverage(found: Coverage, points: [Point], area: Area?) {
  expect (found.cells, found.cells - found.joined)
    == model.coverage(model.canopy_of(points, 1000), 1000, area)
}

// The list.

test "the list matches processing the whole estate at once" (
  seed: u64,
  count: u8,
  relief: Relief,
  tiling: Tiling,
) {
  points = scatter(seed, count, 7, relief)
  rules = Rules { smoothing: tiling.smoothing, radius: tiling.radius, min_height_cm: 300 }
  ordered = each(
    points,
    (points + points).sorted_by(point => (point.x.floor_div(8000), point.y.floor_div(8000))),
  )
  expect run(ordered, tiling.side, rules, each(roomy, cramped)).trees == all_at_once(points, rules)
}

test "a flat-topped tree is listed once, wherever it stands among the borders" {
  (row, column) = (each(-2..2), each(-2..2))

  // The crown is six cells wide, and its four middle cells tie.
  crown = List.filled_by(36, cell => {
    (north, east) = (cell / 6 - 2, cell % 6 - 2)
    drop = (2 * north - 1).abs() + (2 * east - 1).abs()
    Point { x: (column + east) * 1000, y: (row + north) * 1000, height: u16(2200 - 100 * drop) }
  })

  expect run(crown, 4, usual, cramped).trees == [(row, column, 2000)]
}

test "the list is the same however the workers take turns" {
  points = scatter(2, 40, 3, :terraced)
  simulate(only: [], () => {
    expect run(points, 2, usual, cramped).trees == all_at_once(points, usual)
  })
}

test "the list is the same when workers merge their rasters of the same tiles" {
  points = scatter(3, 240, 2, :rough).sorted_by(point => (point.x >= 0, point.y >= 0))
  simulate(only: [], () => {
    shares = Shares { ..cramped, batch_points: 40 }
    mixed = points + scatter(4, 40, 3, :rough)
    expect run(mixed, 4, usual, shares).trees == all_at_once(mixed, usual)
  })
}

test "a scan of elevations gives the list of the plain version's heights" (
  seed: u64,
  count: u8,
  terrain: Terrain,
) {
  echoes = scatter_echoes(seed, count, 7, terrain)
  (width, shares) = each((1, roomy), (3, cramped), (8, cramped))
  expect run_elevations(echoes, width, shares)
    == all_at_once(model.heights(echoes, 1000, width), usual)
}

test "raising or lowering a scan of elevations never changes the list" (
  seed: u64,
  count: u8,
  terrain: Terrain,
  to: echo.Elevation,
) {
  echoes = scatter_echoes(seed, count, 7, terrain)
  elevations = echoes.map(found => found.elevation)
  (lowest, highest) = (elevations.min() else return, elevations.max() else return)
  rise = each(min(to - lowest, echo.highest_mm - highest), echo.lowest_mm - lowest, -lowest - 9001)
  raised = echoes.map(found => Echo { ..found, elevation: found.elevation + rise })
  expect run_elevations(raised, 3, roomy) == run_elevations(echoes, 3, roomy)
}

// Holding and spilling.

test "a scan in the order it was flown is finished as it's read, with few tiles held" {
  strip = List.filled_by(400, cell => Point {
    x: cell / 2 * 1000,
    y: cell % 2 * 1000,
    height: u16(cell * 37 % 900),
  })

  Found { trees, statistics, .. } =
    run(strip, 2, usual, Shares { ..roomy, batch_points: 3, blocks: 3, raster_bytes: 720 })
  expect trees == all_at_once(strip, usual)
  expect statistics.searched_early >= 96
  expect statistics.spilled_sample_bytes == 0 and statistics.spilled_raster_bytes == 0
}

test "a shuffled scan is spilled, and gives the same list" {
  points = scatter(1, 600, 8, :rough)
  Found { trees, statistics, .. } = run(points, 4, usual, cramped)
  expect trees == all_at_once(points, usual) and trees.size > cramped.trees
  expect statistics.spilled_sample_bytes > 0 and statistics.spilled_raster_bytes > 0
}

test "a tile can have more trees than the list holds in memory" {
  count = roomy.trees + 34
  points =
    List.filled_by(count, tree => Point { x: tree % 40 * 2000, y: tree / 40 * 2000, height: 900 })
  expect run(points, 128, Rules { ..usual, radius: 1 }, roomy).trees.size == count
}

// The whole run would take over a minute, so this stops at the size that its counters depend on.
test "4 GiB of blank lines are more than one batch can count" {
  expect size_of_batches(1 << 32, 0, 256 << 10) <= u32.max_value()
}

// An area.

test "an area's surroundings give it the trees that the whole estate does" (
  seed: u64,
  count: u8,
  relief: Relief,
  tiling: Tiling,
  corner: (u8, u8),
  size: (u8, u8),
) {
  (points, area) = (scatter(seed, 2 * Int(count), 7, relief), area_of(corner, size))
  rules = Rules { smoothing: tiling.smoothing, radius: tiling.radius, min_height_cm: 300 }
  Found { trees, .. } = run(points, tiling.side, rules, each(roomy, cramped), area: area)
  expect model.in_area(trees, 1000, area) == model.in_area(all_at_once(points, rules), 1000, area)
}

test "an area has the whole estate's trees with elevations, whose ground comes from further away" (
  seed: u64,
  count: u8,
  terrain: Terrain,
  corner: (u8, u8),
  size: (u8, u8),
) {
  (echoes, area) = (scatter_echoes(seed, count, 7, terrain), area_of(corner, size))
  expect model.in_area(run_elevations(echoes, 8, cramped, area: area), 1000, area)
    == model.in_area(all_at_once(model.heights(echoes, 1000, 8), usual), 1000, area)
}

test "a crown at the very edge of the surroundings still decides a tree in the area" {
  (east, north) = each((1, 0), (-1, 0), (0, 1), (0, -1))

  // The third point raises the second's smoothed level above the first's.
  points = [(0, 1000), (2, 900), (3, 2000)].map(((cells, height)) => Point {
    x: 1000 * east * cells,
    y: 1000 * north * cells,
    height: u16(height),
  })

  expect run(points[..2], 4, usual, roomy, area: cell_at_origin).trees == [(0, 0, 1000)]
  expect not run(points, 4, usual, roomy, area: cell_at_origin).trees.has((0, 0, 1000))
}

test "points beyond the surroundings aren't spilled" {
  points = scatter(1, 600, 8, :rough).filter(point => max(point.x.abs(), point.y.abs()) >= 4000)
  Found { trees, statistics, .. } = run(points, 4, usual, cramped, area: cell_at_origin)
  expect trees == [] and statistics.spilled_sample_bytes == 0 and statistics.most_rasters == 0
}

test "an area's trees are the same however the workers take turns" {
  (points, area) =
    (scatter(2, 60, 5, :terraced), Area { west: -900, south: -5000, east: 5000, north: 1000 })
  expected = model.in_area(all_at_once(points, usual), 1000, area)
  expect not expected.is_empty()
  simulate(only: [], () => {
    expect model.in_area(run(points, 2, usual, cramped, area: area).trees, 1000, area) == expected
  })
}

// The cells and gaps that decide whether a scan is sparse.

test "the cells and the gaps beside them are counted as in the whole estate at once" (
  seed: u64,
  count: u8,
  tiling: Tiling,
  corner: (u8, u8),
  size: (u8, u8),
) {
  points = scatter(seed, 2 * Int(count), 7, :rough)
  rules = Rules { smoothing: tiling.smoothing, radius: tiling.radius, min_height_cm: 300 }
  (shares, area) =
    each<(Shares, Area?)>((roomy, none), (cramped, none), (cramped, some(area_of(corner, size))))
  expect_coverage(run(points, tiling.side, rules, shares, area: area).coverage, points, area)
}

test "the cells and gaps are counted the same however the workers take turns" {
  points = scatter(2, 40, 3, :terraced)
  simulate(only: [], () => expect_coverage(run(points, 2, usual, cramped).coverage, points, none))
}

test "the cells and gaps are counted exactly in the widest tiles" {
  points = List.filled_by(600, cell => Point { x: (cell - 300) * 1000, y: 0, height: 0 })
  expect run(points, 256, usual, roomy).coverage == Coverage { cells: 600, joined: 599 }
}

// A scan that changes.

type Change = gained | lost | moved | moved_to_an_empty_tile | grown

type Field = x | y | height

type Alteration = raised | nudged | moved_away | reclassed

test "a scan whose counts change between the passes is refused, whenever the workers meet it" (
  change: Change,
  place: u8,
) {
  points = scatter(2, 40, 3, :terraced)
  at = Int(place) % points.size
  point = points[at]
  var later = copy points
  match change {
    :gained => later.insert(at, point)
    :lost => later.remove(at)
    :moved => later[at] = Point { ..point, x: -1 - point.x }
    :moved_to_an_empty_tile => later[at] = Point { ..point, x: 9000 }
    :grown => later[at] = Point { ..point, height: 451 }
  }

  simulate(only: [], () => {
    expect run(points, 2, usual, cramped, later) fails Damage { flaw: :changed, .. }
  })
}

test "a scan in which a tree shrinks between the passes is refused, though its counts stay" {
  (pine, other) = (Point { x: 0, y: 0, height: 2000 }, Point { x: 9000, y: 0, height: 2100 })
  later = [Point { ..pine, height: 0 }, other]
  expect run([pine, other], 2, usual, roomy, later) fails Damage { flaw: :changed, .. }
}

test "a scan in which two points exchange numbers between the passes is refused" (
  first: u8,
  second: u8,
  field: Field,
) {
  // Half of the points are too far from the others to have a place in a block.
  near = scatter(5, 8, 1, :rough)
  points = near + near.map(point => Point { ..point, x: point.x + 900_000_000 })
  (i, j) = (Int(first) % points.size, Int(second) % points.size)
  var later = copy points
  for (to, from) in [(i, j), (j, i)] {
    match field {
      :x => later[to].x = points[from].x
      :y => later[to].y = points[from].y
      :height => later[to].height = points[from].height
    }
  }

  if later.sorted_by(point => "{point}") == points.sorted_by(point => "{point}") {
    expect run(points, 2, usual, cramped, later).trees == all_at_once(points, usual)
  } else {
    expect run(points, 2, usual, cramped, later) fails Damage { flaw: :changed, .. }
  }
}

test "a scan that changes after its ground was found is refused, even in a point that's left out" (
  alteration: Alteration,
  place: u8,
) {
  // The last point has no ground.
  echoes = scatter_echoes(2, 9, 2, :basin) + [Echo { x: 20_000, y: 0, elevation: 0 }]
  var later = copy echoes
  edit altered = later[Int(place) % later.size]
  match alteration {
    :raised => altered.elevation += 1
    :nudged => altered.x += 1
    :moved_away => altered.y += 900_000
    :reclassed => altered.is_ground = not altered.is_ground
  }

  change = each(Edit.before_counting(later), Edit.before_binning(later))
  expect run_elevations(echoes, 3, cramped, change) fails Damage { flaw: :changed, .. }
}

test "a scan that changes far from the area is refused" {
  // The first point is either in the area or far from it as well.
  pine = Point { x: each(0, 50_000), y: 0, height: 2000 }
  other = Point { x: 90_000, y: 0, height: 2100 }
  later = [pine, Point { ..other, height: 0 }]
  expect run([pine, other], 2, usual, roomy, later, cell_at_origin) fails Damage {
    flaw: :changed,
    ..,
  }
}

// A disk that fails.

test "whichever write to a spill file fails, there's an error and no list" {
  points = scatter(2, 40, 3, :terraced)
  rules = Rules { smoothing: 0, radius: 1, min_height_cm: 0 }
  Fs.failing_changes = [each(0..120)]
  Found { trees, .. } = run(points, 2, rules, cramped) catch io.Error(failure) {
    expect failure.reason == :other
    return
  }

  // The run ended before the failure was due.
  expect trees == all_at_once(points, rules)
}

test "whichever call fails, even a read of the scan or a spill file, there's an error and no list" {
  points = scatter(2, 24, 2, :terraced)
  rules = Rules { smoothing: 0, radius: 1, min_height_cm: 0 }
  shares = Shares { ..cramped, raster_bytes: 40 }
  failing = each(0..=200)
  Fs.failing_calls = [failing]
  Found { trees, .. } = run(points, 2, rules, shares) catch io.Error(failure) {
    // The run has fewer than 200 calls, so each of them gets its turn to fail.
    expect failure.reason == :other and failing < 200
    return
  }

  expect trees == all_at_once(points, rules)
}

test "whichever call fails in a scan of elevations, there's an error and no list" {
  echoes = scatter_echoes(2, 60, 2, :shore)
  failing = each(0..=150)
  Fs.failing_calls = [failing]
  trees = run_elevations(echoes, 3, cramped) catch io.Error(failure) {
    expect failure.reason == :other and failing < 150
    return
  }

  expect trees == all_at_once(model.heights(echoes, 1000, 3), usual)
}
