import system { FakeDisk }
import ./budget { Budget }
import ./census
import ./locator { Frame }
import ./pipeline { Method }
import ./scan { Scan }

with Fs, Disk, FileInfo, FileControl = FakeDisk.new()

fn scan_bytes(width: Width, is_shuffled: Bool) -> List<u8> {
  var bytes = List<u8>()
  write_scan(width, is_shuffled, piece => bytes.extend(piece))
  bytes
}

test "flown and shuffled estates both have each pulse once" {
  side = each(1, 4, 30)
  var pulses = List<Int>()
  each_pulse(side, each(false, true), (row, column) => pulses.push(row * side + column))
  expect pulses.sorted() == List.filled_by(side * side, pulse => pulse)
}

// A taller neighbor's crown comes within 1.5 m of these pines' tops, so they aren't local maxima.
const overtopped = [(2, 13), (11, 14)]

test "the trees that are found are the ones that were planted" {
  Fs.files["scan"] = scan_bytes(60, is_shuffled: true)
  file = io.open("scan")
  layout = grid.Grid { cell_mm: 500, tile_side: 16 }
  method = Method { layout, smoothing_radius: 1, peak_radius: 2, min_height: 200 }
  memory = Budget(16 << 20, 2, layout.tile_side)
  frame = Frame(layout, Scan(file).center(), 20)
  tiles = census.count_points(Scan(file), frame, memory.census_limits())
  shares = memory.shares(tiles.tile_count(), tiles.point_count(), tiles.tallest)
  var found = List<Point>()
  pipeline.find_trees(Scan(file), frame, tiles, method, none, shares, ".").trees
    .each(tiles, layout.tile_side, tree => {
      found.push(Point {
        x: layout.center_mm(tree.column),
        y: layout.center_mm(tree.row),
        height: tree.height,
      })
    })

  expect found.size <= 16 * 16
  for row in 1..15 {
    for column in 1..15 {
      // The lake covers all or part of these crowns.
      if squared_length(4 * row - 30, 4 * column - 30) < 15 * 15 { continue }
      top = treetop(row, column)
      near = found.filter(tree => squared_length(tree.y - top.y, tree.x - top.x) < 1000 * 1000)
      expect near.size == if overtopped.has((row, column)) { 0 } else { 1 }
      expect near.all(tree => top.height - 100 <= tree.height <= top.height)
    }
  }
}
