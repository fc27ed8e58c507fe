// The command line. README.md describes the pipeline behind it.
import cli
import cores
import file_changes
import io
import settings
import ./area { Area }
import ./board { Statistics }
import ./budget { Budget, TooLittleMemory }
import ./census { Census, TooManyTiles }
import ./coverage { Coverage }
import ./damage { Damage }
import ./grid { Grid, Point }
import ./locator { Frame }
import ./meters { Meters }
import ./patches { Patching }
import ./pipeline { Method, Outcome }
import ./plantation
import ./scan { Scan }
import ./smoothing
import ./report { Report }
import ./survey { NoRoomForGround }
import ./tree_list { Tree, TreeList }
import ./warning { Warning }

const exit_failed = 1
const exit_bad_options = 2

const default_patch = 8

// Finds the treetops in an unsorted aerial scan, within a memory limit.
type Command =
  | find(scan: cli.File, Find)  // list the trees in a LAS file, or in lines of "x y height"
  | plant(Plant)                // make up a scan of a pine estate with a lake, as LAS

Command is cli.Cli

data Find {
  out: cli.File?,  // save the list here, and don't print it
  area: Area?,  // list only the trees in this rectangle, in meters
  memory: MemorySize = MemorySize { bytes: 256 << 20 },  // the most memory to use
  spill: cli.File?,  // the folder for what doesn't fit, in place of $TMPDIR or /tmp
  threads: Threads?,  // use no more cores than this
  cell: CellWidth = 0.5,  // the width of a cell
  tile: TileWidth = 256,  // the width of a tile
  smooth: SmoothingRadius = 1,  // the radius of the smoothing
  radius: PeakRadius = 2,  // a treetop is the highest place within this distance
  min_height: TreeHeight = 2,  // leave out shorter trees
  elevations: Bool,  // the scan has elevations above sea level, so work out the ground
  patch: patches.Width?,  // the width of a patch of that ground, which is 8 by default
  stats: Bool,  // report on the run, to standard error
}
  where max(smooth, radius) <= tile, "--smooth and --radius can't be more than --tile",
    elevations or patch is none, "--patch is only for use with --elevations"

Find is cli.Cli {
  out as "-o --out FILE",
  area as "--area WEST,SOUTH,EAST,NORTH",
  memory as "-m --memory SIZE",
  spill as "--spill FOLDER",
  threads as "-j --threads N",
  cell as "--cell METERS",
  tile as "--tile CELLS",
  smooth as "--smooth CELLS",
  radius as "--radius CELLS",
  min_height as "--min-height METERS",
  patch as "--patch CELLS"
}

data Plant {
  out: cli.File,  // where to save the scan
  // the estate is a square this wide, with 16 points to a square meter
  width: plantation.Width = 1000,
  shuffled: Bool,  // scatter the points, in place of writing them in the order they were flown
}

Plant is cli.Cli { out as "-o --out FILE", width as "--width METERS" }

type CellWidth = Meters
  where 0 < it.units <= grid.max_coordinate_mm, "has to be from 0.001 to 1000000000"

type TreeHeight = Decimal(2) where 0 <= it.units <= grid.max_height_cm, "has to be from 0 to 600"

type TileWidth = Int
  where 1 <= it <= grid.max_tile_side and it.is_power_of_two(),
    "has to be a power of two, up to 256"

type SmoothingRadius = Int where 0 <= it <= smoothing.max_radius
type PeakRadius = Int where 1 <= it <= grid.max_tile_side
type Threads = Int where 1 <= it <= 256

data MemorySize { bytes: Size }

MemorySize is Shown {
  fn text(self) -> Text {
    if @bytes % (1 << 20) == 0 { "{@bytes >> 20}M" } else { "{@bytes}" }
  }
}

MemorySize is FromText {
  misfit = "has to be a size, such as 64M or 2G"

  fn read(text: Str) -> MemorySize? {
    MemorySize { bytes: try Size.of(try settings.SizeBase.binary.parse_size(text)) }
  }
}

fn Find.method(self) -> Method {
  Method {
    layout: Grid { cell_mm: @cell.units, tile_side: @tile },
    smoothing_radius: @smooth,
    peak_radius: @radius,
    min_height: u16(@min_height.units),
  }
}

fn find(path: Path, options: Find) {
  // No tree outside the area is ever listed.
  claim before Report.add(_, tree, _) {
    if options.area is some(area) {
      area.has_cell(options.method().layout, tree.row, tree.column)
    }
  }

  // A warning is only given once the whole list has been written.
  claim before io.print_error(_) { io.save_or_print returned _ }

  if options.out is some(out) and io.is_same_file(path, out.path()) {
    fail cli.invalid("treetops", "--out would overwrite the scan")
  }

  if options.threads is some(most) { cores.at_most(most) }

  // The output is opened first, so that a mistake in its name doesn't waste a long run.
  var warnings = List<Warning>()
  io.save_or_print(options.out?.path(), add => {
    found = read_scan(path, options)
    write_list(found.tiles, found.trees, options.method().layout, options.area, add)
    warnings = found.warnings
  })

  for due in warnings { io.print_error("treetops: warning: {due}") }
}

data Findings { tiles: Census, trees: TreeList, warnings: List<Warning> }

fn read_scan(path: Path, options: Find) -> Findings {
  // The scan isn't read until a spill file has been made.
  claim before Scan.new(_) { file_changes.create_unnamed returned _ }

  memory = Budget(options.memory.bytes, cores.count(), options.tile)
  spill_folder = options.spill?.path() else io.temp_folder()
  file = io.open(path)

  // Only the last pass spills, but a folder that can't be written mustn't waste the others.
  _ = file_changes.create_unnamed(spill_folder)
  file.fail_if_changed(() => {
    input = Scan(file).within(options.area.map(area => options.method().bounds_for(area)))
    center = input.center(options.elevations)
    if not options.elevations {
      return count_and_find(input, center, options, memory, spill_folder)
    }

    patching = Patching { cell_mm: options.cell.units, width: options.patch else default_patch }
    ground = survey.find_ground(input, center, patching, memory.survey_limits())
    rest = memory.beside_ground(ground.page_count())
    count_and_find(input.above(ground), center, options, rest, spill_folder)
  })
}

// Runs the census and the last pass. Any ground has already been found.
fn count_and_find(
  input: Scan,
  center: Point,
  options: Find,
  memory: Budget,
  spill_folder: Path,
) -> Findings {
  method = options.method()
  frame = Frame(method.layout, center, memory.frame_side(input.end - input.start))
  tiles = census.count_points(input, frame, memory.census_limits())
  shares = memory.shares(tiles.tile_count(), tiles.point_count(), tiles.tallest)
  Outcome { trees, statistics, coverage } =
    pipeline.find_trees(input, frame, tiles, method, options.area, shares, spill_folder)
  if options.stats {
    listed = count_listed(tiles, trees, method.layout, options.area)
    log_statistics(tiles, listed, shares.workers, statistics)
  }

  warnings = warnings_for(input, tiles, coverage)
  Findings { tiles, trees, warnings }
}

fn warnings_for(input: Scan, tiles: Census, covered: Coverage) -> List<Warning> {
  var warnings = List<Warning>()
  if input.ground is some(ground) and ground.summary.gauged > tiles.whole_point_count() {
    warnings.push(:groundless(ground.summary.gauged - tiles.whole_point_count()))
  }

  if input.ground is none and tiles.whole_point_count() > 0 and not tiles.summary.has_low_point {
    warnings.push(:no_low_point)
  }

  if covered.is_sparse() { warnings.push(:sparse) }
  warnings
}

fn write_list(
  tiles: Census,
  trees: TreeList,
  layout: Grid,
  area: Area?,
  add: fn([u8]) fails io.Error,
) {
  var csv = Report(layout)
  trees.each(tiles, layout.tile_side, tree => {
    if is_listed(tree, layout, area) { csv.add(tree, add) }
  })

  csv.flush(add)
}

fn count_listed(tiles: Census, trees: TreeList, layout: Grid, area: Area?) -> Int {
  if area is none { return trees.count() }
  var count = 0
  trees.each(tiles, layout.tile_side, tree => { count += Int(is_listed(tree, layout, area)) })
  count
}

inline fn is_listed(tree: Tree, layout: Grid, optional_area: Area?) -> Bool {
  claim result
    == if optional_area is some(area) { area.has_cell(layout, tree.row, tree.column) } else { true }

  area = optional_area else return true
  area.has(layout.center_mm(tree.column), layout.center_mm(tree.row))
}

fn log_statistics(tiles: Census, trees: Int, workers: Int, statistics: Statistics) {
  Log.line("points: {tiles.whole_point_count()}")
  Log.line("trees: {trees}")
  Log.line("workers: {workers}")
  Log.line("tiles with points: {tiles.tile_count()}")
  Log.line("tiles searched before the scan's end: {statistics.searched_early}")
  Log.line("most rasters held at once: {statistics.most_rasters}")
  Log.line("bytes spilled from unfinished tiles: {statistics.spilled_sample_bytes}")
  Log.line("bytes spilled from rasters: {statistics.spilled_raster_bytes}")
}

fn run() {
  match cli.read<Command>("treetops") {
    :find(file, options) => find(file.path(), options)
    :plant(options) => io.save_or_print(options.out.path(), add => {
      plantation.write_scan(options.width, options.shuffled, add)
    })
  }
}

fn main() -> u8 {
  run() catch failure {
    return match failure {
      cli.Error(problem) => cli.report(problem)
      TooLittleMemory(problem) => io.report(exit_bad_options, "treetops: {problem}")
      TooManyTiles(problem) => io.report(exit_bad_options, "treetops: {problem}")
      NoRoomForGround(problem) => io.report(exit_bad_options, "treetops: {problem}")
      Damage(problem) => io.report(exit_failed, "treetops: {problem}")
      io.Error(problem) => io.report(exit_failed, "treetops: {problem}")
    }
  }

  0
}
