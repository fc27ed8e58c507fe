import ./fixtures { Terrain, origin, scatter_echoes }
import ./patches { Gauge }
import ./model

fn ground_of(echoes: [Echo], patching: Patching) -> Ground {
  var stripes = List.filled_by(patches.stripe_count, _ => Gauges())
  for found in echoes {
    patch = patching.locate(found.x, found.y).patch
    _ = stripes[patch.stripe()].add([(patch, Gauge.of(found.elevation, found.is_ground))])
  }

  Ground(patching, stripes, Summary { gauged: echoes.size })
}

fn Ground.under_echo(self, found: Echo) -> Elevation? {
  spot = @patching.locate(found.x, found.y)
  @under(spot, @first_level(spot.patch))
}

const usual = Patching { cell_mm: 500, width: 8 }

fn heights(echoes: [Echo], patching: Patching = usual) -> List<Point> {
  var points = Block(origin)
  ground_of(echoes, patching).subtract(fixtures.echoes_of(echoes), edit points)
  points.points()
}

fn at(x: Int, elevation: Elevation, is_ground: Bool = false) -> Echo {
  Echo { x, y: 0, elevation, is_ground }
}

test "each cell's ground is the plain version's" (seed: u64, count: u8, terrain: Terrain) {
  patching = Patching { cell_mm: each(333, 1000), width: each(1, 2, 3, 8, 256) }
  echoes = scatter_echoes(seed, count, 9, terrain)
  ground = ground_of(echoes, patching)
  expect echoes.map(found => ground.under_echo(found))
    == model.grounds(echoes, patching.cell_mm, patching.width)
}

test "a classed patch's level is the mean of its ground points, rounded down" {
  base = each(100_000, -200_000)
  echoes = [
    at(0, base, true),
    at(900, base + 1001, true),
    at(1800, base - 5000),
    at(2700, base + 20_000),
  ]
  expect ground_of(echoes, usual).under_echo(echoes[3]) == base + 500
  expect heights(echoes).map(point => point.height) == [0, 50, 0, 1950]
}

test "one ground point anywhere means that the other patches' lowest points don't count" {
  // The first patch's middle is at 2 m, so it reaches the cells that end by 6 m.
  (near, far) = (at(5999, 120_000), at(6000, 100_000))
  expect heights([near, far]).map(point => point.height) == [2000, 0]
  expect heights([near, far, at(0, 101_000, true)]).map(point => (point.x, point.height))
    == [(5999, 1900), (0, 0)]
}

test "a point can be 600 m from its ground, either way, and no more" {
  (sign, ground) = (each(1, -1), at(0, 840_000, true))
  expect heights([ground, at(1, 840_000 + sign * 600_000)])[1].height == u16(max(sign, 0) * 60_000)
  expect heights([ground, at(1, 840_000 + sign * 600_001)]) fails Damage {
    place: :position(1, 0),
    flaw: :far_from_ground,
  }
}

test "a point with no place in the block can be 600 m from its ground, and no more" {
  (sign, ground) = (each(1, -1), at(900_000_000, 840_000, true))
  expect heights([ground, at(900_000_001, 840_000 + sign * 600_000)])[1].height
    == u16(max(sign, 0) * 60_000)
  expect heights([ground, at(900_000_001, 840_000 + sign * 600_001)]) fails Damage {
    place: :position(900_000_001, 0),
    flaw: :far_from_ground,
  }
}

test "the corners of the map have ground too, with the largest and smallest patches" {
  far = grid.max_coordinate_mm
  echoes = [-far, far].flat_map(x => [at(x, echo.lowest_mm), at(x, -400_000)])
  patching = Patching { cell_mm: each(1, far), width: each(1, 256) }
  expect heights(echoes, patching).map(point => point.height) == [0, 10_000, 0, 10_000]
}

test "an echo far from all that were gauged means that the scan has changed" {
  expect ground_of([at(0, 0)], usual).under_echo(at(900_000, 0)) fails Damage { flaw: :changed, .. }
}

test "patches keep their levels, however many pages there are" {
  echoes = List.filled_by(600, index => at(index * 40_000, index))
  ground = ground_of(echoes, usual)
  expect echoes.all(found => ground.under_echo(found) == found.elevation)
}

test "echoes get the same heights whether or not they have places in the block" (
  seed: u64,
  count: u8,
  terrain: Terrain,
) {
  echoes = scatter_echoes(seed, count, 9, terrain)
  patching = Patching { cell_mm: 333, width: each(1, 3, 8) }
  center = Point { ..origin, x: each(0, places.square_mm / 2, grid.max_coordinate_mm) }
  var points = Block(center)
  ground_of(echoes, patching).subtract(fixtures.echoes_of(echoes, center), edit points)
  expect points.points().sorted_by(point => "{point}")
    == model.heights(echoes, patching.cell_mm, patching.width).sorted_by(point => "{point}")
}
