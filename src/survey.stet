// For a scan of elevations, a pass before the other two that works out the ground.
import cores
import ./damage { Damage }
import ./echo { Echoes }
import ./grid { Point }
import ./ground { Ground }
import ./parts { Parts }
import ./patches { Gauge, Gauges, Patch, Patching, batch_gauges, stripe_count }
import ./places { absent }
import ./scan { Reader, Scan }

pub data NoRoomForGround {}

pub NoRoomForGround is Shown {
  fn text(self) -> LogLine {
    "there's no room for the ground, so raise --memory or --patch"
  }
}

// Workers take `part_bytes` of the scan at a time. Each may add a batch's worth of pages beyond
// `pages`, before it finds that there are too many.
pub data Limits { workers: Int, part_bytes: Int, buffer_bytes: Int, pages: Int }

// `center` is a place that's near most of the points.
pub fn find_ground(scan: Scan, center: Point, patching: Patching, limits: Limits) -> Ground {
  parts = (scan.end - scan.start).ceil_div(limits.part_bytes)
  var stripes = List.filled_by(stripe_count, _ => Stripe { gauges: Gauges() })
  (points, checksum) = with Stripes = edit stripes,
      Progress = Tally { parts: Parts(parts), spare_pages: limits.pages } {
    cores.each(parts.clamp(1, limits.workers), _ => gauge_parts(scan, center, patching, limits))
    Progress.finish()
  }

  var gauges = List<Gauges>()
  for stripe in take stripes { gauges.push(take stripe.gauges) }
  Ground(patching, gauges, points, checksum)
}

fn gauge_parts(scan: Scan, center: Point, patching: Patching, limits: Limits) {
  var reader = Reader(center, limits.buffer_bytes), batches = List.filled(stripe_count, Batch())
  var points = 0, checksum: u32 = 0
  while Progress.take_part() is some(part) {
    from = scan.start + part * limits.part_bytes
    to = min(from + limits.part_bytes, scan.end)
    checksum +%= scan.each_raw_block(from, to, edit reader, (echoes: Echoes) => {
      points += echoes.count()
      gauge(echoes, patching, edit batches)
    }) catch Damage(damage) {
      Progress.report(part, damage)
      break
    }
  }

  for stripe, edit batch in batches { hand_over(stripe, edit batch) }
  Progress.add_summary(points, checksum)
}

// The gauges that a worker has for one stripe.
type Batch = List<(Patch, Gauge)>

fn gauge(echoes: Echoes, patching: Patching, edit batches: [Batch]) {
  spots = patching.locate_block(echoes.near)
  for place in 0..echoes.near.size {
    if echoes.near.easts[place] == absent { continue }
    found = Gauge.of(echoes.elevation_at(place), echoes.is_ground[place])
    add_gauge(edit batches, spots.get(place).patch, found)
  }

  for found in echoes.far {
    patch = patching.locate(found.x, found.y).patch
    add_gauge(edit batches, patch, Gauge.of(found.elevation, found.is_ground))
  }
}

// In the order of a flight, several points in a row are usually in one patch, and share a gauge.
inline fn add_gauge(edit batches: [Batch], patch: Patch, found: Gauge) {
  edit batch = batches[patch.stripe()]
  if edit batch.last() is some(latest) and latest.0 == patch {
    latest.1 = latest.1.merge(found)
    return
  }

  if batch.size == batch_gauges { hand_over(patch.stripe(), edit batch) }
  batch.push((patch, found))
}

fn hand_over(stripe: Int, edit batch: Batch) {
  pages = Stripes.add(stripe, batch)
  if pages > 0 { Progress.count_pages(pages) }
  batch.clear()
}

// Each stripe has a lock of its own.
port Stripes {
  add(stripe: Int, batch: [(Patch, Gauge)]) -> Int
}

locked type Stripe { gauges: Gauges }

Stripe is Stripes {
  fn add(edit self, _stripe: Int, batch: [(Patch, Gauge)]) -> Int { @gauges.add(batch) }
}

type Tally { parts: Parts, spare_pages: Int, points: Int = 0, checksum: u32 = 0 }

locked port Progress = Tally { take_part, report, count_pages, add_summary, finish }

fn Tally.take_part(edit self) -> Int? { @parts.take_next() }

fn Tally.report(edit self, part: Int, damage: Damage) { @parts.report(part, damage) }

fn Tally.count_pages(edit self, pages: Int) fails NoRoomForGround {
  @spare_pages -= pages
  if @spare_pages < 0 { fail NoRoomForGround {} }
}

fn Tally.add_summary(edit self, points: Int, checksum: u32) {
  @points += points
  @checksum +%= checksum
}

fn Tally.finish(self) -> (Int, u32) fails Damage {
  @parts.fail_if_damaged()
  (@points, @checksum)
}
