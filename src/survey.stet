// The survey is the pass that works out the ground. Only a scan of elevations has one, and it comes
// before the census.
import cores
import ./echo { Echoes }
import ./grid { Point }
import ./ground { Ground }
import ./parts { Parts, Progress }
import ./patches { Gauge, Gauges, Patch, Patching, batch_gauges, stripe_count }
import ./places { absent }
import ./scan { Reader, Scan }
import ./summary { Summary }

pub data NoRoomForGround {}

pub NoRoomForGround is Shown {
  fn text(self) -> LogLine {
    "there's no room for the ground, so raise --memory or --patch"
  }
}

// Workers take `part_bytes` of the scan at a time. Each may add a batch's worth of pages beyond
// `pages`, before it finds that there are too many.
pub data Limits { workers: Int, part_bytes: Int, buffer_bytes: Int, pages: Int }

// `center` is a place that's near most of the points.
pub fn find_ground(scan: Scan, center: Point, patching: Patching, limits: Limits) -> Ground {
  unread = Parts(scan, limits.part_bytes)
  workers = unread.workers(limits.workers)
  var stripes = List.filled_by(stripe_count, _ => Stripe { gauges: Gauges() })
  summary = with Progress = take unread,
      Stripes = edit stripes,
      Room = Spare { pages: limits.pages } {
    cores.each(workers, _ => gauge_parts(scan, center, patching, limits))
    Progress.finish()
  }

  var gauges = List<Gauges>()
  for stripe in take stripes { gauges.push(take stripe.gauges) }
  Ground(patching, gauges, summary)
}

fn gauge_parts(scan: Scan, center: Point, patching: Patching, limits: Limits) {
  var reader = Reader(center, limits.buffer_bytes), batches = List.filled(stripe_count, Batch())
  parts.read_each((from, to) => {
    var gauged = 0
    checksum = scan.each_raw_block(from, to, edit reader, (echoes: Echoes) => {
      gauged += echoes.count()
      gauge(echoes, patching, edit batches)
    })

    Summary { checksum, gauged }
  })

  for stripe, edit batch in batches { hand_over(stripe, edit batch) }
}

// The gauges that a worker has for one stripe.
type Batch = List<(Patch, Gauge)>

fn gauge(echoes: Echoes, patching: Patching, edit batches: [Batch]) {
  spots = patching.locate_block(echoes.near)
  for place in 0..echoes.near.size {
    if echoes.near.easts[place] == absent { continue }
    found = Gauge.of(echoes.elevation_at(place), echoes.is_ground[place])
    add_gauge(edit batches, spots.get(place).patch, found)
  }

  for found in echoes.far {
    patch = patching.locate(found.x, found.y).patch
    add_gauge(edit batches, patch, Gauge.of(found.elevation, found.is_ground))
  }
}

// In the order of a flight, several points in a row are usually in one patch, and share a gauge.
inline fn add_gauge(edit batches: [Batch], patch: Patch, found: Gauge) {
  edit batch = batches[patch.stripe()]
  if edit batch.last() is some(latest) and latest.0 == patch {
    latest.1 = latest.1.merge(found)
    return
  }

  if batch.size == batch_gauges { hand_over(patch.stripe(), edit batch) }
  batch.push((patch, found))
}

fn hand_over(stripe: Int, edit batch: Batch) {
  pages = Stripes.add(stripe, batch)
  if pages > 0 { Room.use_pages(pages) }
  batch.clear()
}

// Each stripe has a lock of its own.
port Stripes {
  add(stripe: Int, batch: [(Patch, Gauge)]) -> Int
}

locked type Stripe { gauges: Gauges }

Stripe is Stripes {
  fn add(edit self, _stripe: Int, batch: [(Patch, Gauge)]) -> Int { @gauges.add(batch) }
}

type Spare { pages: Int }

locked port Room = Spare { use_pages }

fn Spare.use_pages(edit self, pages: Int) fails NoRoomForGround {
  @pages -= pages
  if @pages < 0 { fail NoRoomForGround {} }
}
