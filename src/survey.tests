import io
import system { FakeDisk }
import ./block { Block }
import ./damage { Damage }
import ./echo { Echo }
import ./fixtures { Terrain, origin, scatter_echoes }
import ./model

with Fs, Disk, FileInfo, FileControl = FakeDisk.new()

// A page is 8 m wide.
const narrow = Patching { cell_mm: 500, width: 2 }

fn survey_of(contents: [u8], workers: Int, pages: Int = 99) -> Ground {
  Fs.files["scan"] = copy contents
  file = io.open("scan")
  part_bytes = contents.size / 7 + 1
  limits = Limits { workers, part_bytes, buffer_bytes: 999, pages }
  find_ground(Scan(file), origin, narrow, limits)
}

fn expect_as_plain(echoes: [Echo], workers: Int) {
  found = survey_of(fixtures.echoes_as_file(echoes), workers)
  var points = Block(origin)
  found.subtract(fixtures.echoes_of(echoes), edit points)
  expect points.points() == model.heights(echoes, narrow.cell_mm, narrow.width)
  expect found.summary
    == Summary { gauged: echoes.size, checksum: fixtures.echoes_of(echoes).checksum() }
}

test "each point is gauged once, in any order" (seed: u64, count: u8, terrain: Terrain) {
  echoes = scatter_echoes(seed, count, 3, terrain)
  expect_as_plain(each(echoes, echoes.sorted_by(found => (found.x / 1000, found.y))), each(1, 3))
}

test "the ground is the same however the workers take turns" {
  echoes = scatter_echoes(1, 60, 1, each(Terrain.shore, Terrain.thicket))
  simulate(only: [], () => expect_as_plain(echoes, 3))
}

test "the ground is the same when workers hand over many batches for the same patches" {
  echoes = scatter_echoes(1, 500, 2, each(Terrain.shore, Terrain.basin))
    .map(found => Echo { ..found, x: found.x + 2000, y: found.y + 2000 })
  file = fixtures.echoes_as_file(echoes + echoes + echoes + echoes)
  expected = model.heights(echoes, narrow.cell_mm, narrow.width)
  var points = Block(origin)
  survey_of(file, each(1, 3)).subtract(fixtures.echoes_of(echoes), edit points)
  expect points.points() == expected
}

test "only pages with points count toward the limit, however far apart they are" {
  text = "0 0 1\n1e9 1e9 9000\n-1e9 0 -500\n7.9 7.9 1\n"
  expect survey_of(text, 2, pages: 3).summary.gauged == 4
  expect survey_of(text, 2, pages: 2) fails NoRoomForGround {}
}

test "the survey reports the first bad line, whichever worker meets it" {
  text = "1 1 1\n1 1 1\n1 1 -501\nbad\nbad\nbad\nbad\nbad\n"
  expect survey_of(text, each(1..5)) fails Damage { place: :line(3), flaw: :bad_elevation }
}
