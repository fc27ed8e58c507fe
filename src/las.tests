import random
import ./fixtures { origin }
import ./las_header { min_record_bytes }

const scales = [0.001, 0.01, 0.1, 0.00025, 0.0001, 0.0010000001, -0.01]

fn decoder_of(format: u8, record_bytes: RecordBytes, across: Axis, up: Axis) -> Decoder {
  Decoder { start: 0, end: 0, record_bytes, format, axes: [across, across, up] }
}

// Each record's other bytes are `filler`.
fn Decoder.records(self, stored: [[Int; 3]], filler: fn() -> u8) -> List<u8> {
  var bytes = List<u8>()
  for numbers in stored {
    for number in numbers { bytes.put_le32(u32.wrap(number)) }
    bytes.append(List.filled_by(@record_bytes - 12, _ => filler()))
  }

  bytes
}

fn in_order(points: [Point]) -> List<Point> {
  points.sorted_by(point => (point.x, point.y, point.height))
}

// Returns the points, or else the damage.
fn Decoder.plain(self, records: [u8]) -> (List<Point>, Damage?) {
  var points = List<Point>()
  for index in 0..records.size / @record_bytes {
    found = @read_point(records[index * @record_bytes..], index + 1) catch damage {
      return ([], damage)
    }

    if found is some(point) { points.push(point) }
  }

  (in_order(points), none)
}

fn Decoder.fast(self, records: [u8], center: Point) -> (List<Point>, Damage?) {
  var points = Block(center)
  points.decode(self, records, 1, points.rulers(self)) catch damage { return ([], damage) }
  (in_order(points.points()), none)
}

fn Decoder.plain_echoes(self, records: [u8]) -> (List<Echo>, Damage?) {
  var echoes = List<Echo>()
  for index in 0..records.size / @record_bytes {
    found = @read_echo(records[index * @record_bytes..], index + 1) catch damage {
      return ([], damage)
    }

    if found is some(one) { echoes.push(one) }
  }

  (echoes.sorted_by(found => "{found}"), none)
}

fn Decoder.fast_echoes(self, records: [u8]) -> (List<Echo>, Damage?) {
  var echoes = Echoes(origin)
  echoes.decode(self, records, 1, echoes.rulers(self)) catch damage { return ([], damage) }

  (echoes.list().sorted_by(found => "{found}"), none)
}

test "vectors read records as the plain way does" (seed: u64, count: u8) {
  var rng = random.new(seed)
  offset = [0.0, 512_000.0, -6_710_000.1234, 0.0005, 0.00048][rng.below(5)]
  across = Axis { scale: scales[rng.below(scales.size)], offset }
  up = Axis { scale: scales[rng.below(scales.size)], offset: -0.25 }
  format = u8(rng.below(min_record_bytes.size))
  decoder = decoder_of(format, min_record_bytes[format] + rng.below(3), across, up)
  spread = 1 << rng.between(1, 31)
  stored = List.filled_by(count, _ => {
    [rng.between(-spread, spread), rng.between(-spread, spread), rng.between(-5000, 5000)]
  })

  records = decoder.records(stored, () => [u8(0), 1, 2, 7, 18, u8(rng.below(256))][rng.below(6)])
  (expected, _) = decoder.plain(records)
  expect decoder.fast(records, copy (expected.last() else origin)) == (expected, none)
}

test "vectors and the plain way agree at the ends of every range" {
  (scale, per_meter) = each((0.001, 1000), (0.01, 100), (0.0001, 10_000))
  (sign, step) = (each(1, -1), each(-1, 0, 1))
  center = Point { x: sign * grid.max_coordinate_mm, y: sign * grid.max_coordinate_mm, height: 0 }
  decoder = decoder_of(0, 20, Axis { scale, offset: F64(sign) * 1e9 }, Axis { scale, offset: 0.0 })
  edge = -sign * square_mm / 2 * per_meter / 1000 + step
  for odd in [[step, 0, 0], [0, step, 0], [0, 0, sign * 600 * per_meter + step], [edge, edge, 0]] {
    stored = List.filled_by(2 * lanes, place => if place == 21 { odd } else { [-sign, -sign, 9] })
    records = decoder.records(stored, () => 0)
    expect decoder.fast(records, center) == decoder.plain(records)
  }
}

test "vectors read elevations and their classes as the plain way does" (seed: u64, count: u8) {
  var rng = random.new(seed)
  across = Axis { scale: each(0.001, 0.01, 0.00025), offset: 0.0 }
  up = Axis {
    scale: scales[rng.below(scales.size)],
    offset: [0.0, 840.0, 8499.0005, 0.00048][rng.below(4)],
  }

  format = u8(rng.below(min_record_bytes.size))
  decoder = decoder_of(format, min_record_bytes[format] + rng.below(3), across, up)
  spread = 1 << rng.between(1, 31)
  stored = List.filled_by(count, _ => {
    [rng.between(-spread, spread), rng.between(-spread, spread), rng.between(-4999, 4999)]
  })

  records = decoder.records(stored, () => [u8(0), 1, 2, 7, 18, u8(rng.below(256))][rng.below(6)])
  expect decoder.fast_echoes(records) == (decoder.plain_echoes(records).0, none)
}

test "vectors and the plain way agree at both ends of the elevations' range" {
  (scale, per_meter) = each((0.001, 1000), (0.01, 100), (0.0001, 10_000))
  decoder = decoder_of(0, 20, Axis { scale, offset: 0.0 }, Axis { scale, offset: 0.0 })
  odd = each(-500, 9000) * per_meter + each(-1, 0, 1)
  stored = List.filled_by(2 * lanes, place => [1, 1, if place == 21 { odd } else { 9 }])
  records = decoder.records(stored, () => 0)
  expect decoder.fast_echoes(records) == decoder.plain_echoes(records)
}

test "the usual scales take no floats" {
  axis = Axis { scale: each(0.001, 0.01), offset: each(0.0, 512_000.123) }
  expect Block(origin).rulers(decoder_of(0, 20, axis, Axis { ..axis, offset: 0.0 })).steps
    is not none
}
