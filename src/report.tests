import ./grid { CellSize, Point }
import ./meters { Meters }

type TreeHeight = Decimal(2)

fn plain(layout: Grid, trees: [Tree]) -> Text {
  var text = "x,y,height\n"
  for tree in trees {
    x = Meters.units(layout.center_mm(tree.column))
    y = Meters.units(layout.center_mm(tree.row))
    text.add("{x},{y},{TreeHeight.units(tree.height)}\n")
  }

  text
}

fn fast(layout: Grid, trees: [Tree]) -> Text {
  var report = Report(layout), bytes = List<u8>()
  for tree in trees { report.add(tree, piece => bytes.extend(piece)) }
  report.flush(piece => bytes.extend(piece))
  bytes.utf8_lossy()
}

test "the list's numbers are written as a Decimal writes them" (
  points: List<Point>,
  drawn_size: CellSize,
) {
  layout = Grid { cell_mm: each(drawn_size, 1, 500), tile_side: 1 }
  trees = points.map(point => Tree {
    row: point.y.floor_div(layout.cell_mm),
    column: point.x.floor_div(layout.cell_mm),
    height: point.height,
  })

  expect fast(layout, trees) == plain(layout, trees)
}

test "numbers of every length are written, in a list that takes several writes" {
  layout = Grid { cell_mm: 1, tile_side: 1 }
  trees = List.filled_by(15_000, index => {
    length = 10.pow(index % 13) - index / 13 % 2
    Tree { row: index / 3 - 2000, column: length * (index % 3 - 1), height: u16(4 * index) }
  })

  text = fast(layout, trees)
  expect text == plain(layout, trees) and text.size > flush_bytes
}
