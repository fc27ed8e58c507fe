// For a scan of elevations, a pass before the other two that works out the ground.
import cores
import ./block
import ./damage { Damage }
import ./echo { Echoes }
import ./grid { Point }
import ./ground { Ground }
import ./parts { Parts }
import ./patches { Gauge, Gauges, Patch, Patching }
import ./scan { Reader, Scan }

pub data NoRoomForGround {}

pub NoRoomForGround is Shown {
  fn text(self) -> LogLine {
    "there's no room for the ground, so raise --memory or --patch"
  }
}

// Workers take `part_bytes` of the scan at a time, and hand over their gauges once they have
// `batch_gauges` of them.
pub data Limits { workers: Int, part_bytes: Int, buffer_bytes: Int, batch_gauges: Int, pages: Int }

// `center` is a place that's near most of the points.
pub fn find_ground(scan: Scan, center: Point, patching: Patching, limits: Limits) -> Ground {
  parts = (scan.end - scan.start).ceil_div(limits.part_bytes)
  with Findings = Logbook { parts: Parts(parts), max_pages: limits.pages } {
    cores.each(parts.clamp(1, limits.workers), _ => gauge_parts(scan, center, patching, limits))
    Findings.finish(patching)
  }
}

fn gauge_parts(scan: Scan, center: Point, patching: Patching, limits: Limits) {
  var reader = Reader(center, limits.buffer_bytes), batch = List<(Patch, Gauge)>()
  var points = 0, checksum: u32 = 0
  batch.reserve_exact(limits.batch_gauges + block.block_points)
  while Findings.take_part() is some(part) {
    from = scan.start + part * limits.part_bytes
    scan.each_echoes(from, min(from + limits.part_bytes, scan.end), edit reader, echoes => {
      points += echoes.count()
      checksum +%= echoes.checksum()
      gauge(echoes, patching, edit batch)
      if batch.size >= limits.batch_gauges {
        Findings.add(batch)
        batch.clear()
      }
    }) catch Damage(damage) {
      Findings.report(part, damage)
    }
  }

  Findings.add(batch)
  Findings.add_summary(points, checksum)
}

simd fn gauge(echoes: Echoes, patching: Patching, edit batch: List<(Patch, Gauge)>) {
  spots = patching.locate_block(echoes.near)
  for place in 0..echoes.near.size {
    if echoes.near.easts[place] == block.absent { continue }
    found = Gauge.of(echoes.elevation_at(place), echoes.is_ground[place])
    add_gauge(edit batch, spots.get(place).patch, found)
  }

  for found in echoes.far {
    patch = patching.locate(found.x, found.y).patch
    add_gauge(edit batch, patch, Gauge.of(found.elevation, found.is_ground))
  }
}

// In the order of a flight, several points in a row are usually in one patch, and share a gauge.
inline fn add_gauge(edit batch: List<(Patch, Gauge)>, patch: Patch, found: Gauge) {
  if edit batch.last() is some(latest) and latest.0 == patch {
    latest.1 = latest.1.merge(found)
  } else {
    batch.push((patch, found))
  }
}

type Logbook {
  parts: Parts,
  max_pages: Int,
  gauges: Gauges = Gauges(),
  points: Int = 0,
  checksum: u32 = 0,
}

locked port Findings = Logbook { take_part, report, add, add_summary, finish }

fn Logbook.take_part(edit self) -> Int? { @parts.take_next() }

fn Logbook.report(edit self, part: Int, damage: Damage) { @parts.report(part, damage) }

fn Logbook.add(edit self, batch: [(Patch, Gauge)]) fails NoRoomForGround {
  if @parts.is_damaged() { return }
  for (patch, found) in batch {
    if not @gauges.add(patch, found, @max_pages) { fail NoRoomForGround {} }
  }
}

fn Logbook.add_summary(edit self, points: Int, checksum: u32) {
  @points += points
  @checksum +%= checksum
}

fn Logbook.finish(edit self, patching: Patching) -> Ground fails Damage {
  @parts.fail_if_damaged()
  Ground(patching, @gauges, @points, @checksum)
}
