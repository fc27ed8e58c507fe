// Hands out the parts of a scan to a pass's workers, until one of them turns out to be damaged, and
// adds up what they find.
import ./damage { Damage }
import ./scan { Scan }
import ./summary { Summary }

// The bytes `next..end` haven't been handed out yet. Damage is kept with the start of its part.
pub type Parts {
  next: Int,
  end: Int,
  part_bytes: Int,
  summary: Summary = Summary {},
  damage: (Int, Damage)? = none,
}

pub locked port Progress = Parts { take_next, add, report, is_damaged, finish }

pub fn Parts.new(scan: Scan, part_bytes: Int) -> Parts {
  Parts { next: scan.start, end: scan.end, part_bytes }
}

// There's no use for more workers than parts.
pub fn Parts.workers(self, most: Int) -> Int { (@end - @next).ceil_div(@part_bytes).clamp(1, most) }

// Each worker calls this once. `read_part` is given the start and the end of a range of bytes.
pub inline fn read_each<E>(read_part: fn(Int, Int) -> Summary fails E | Damage) fails E {
  while Progress.take_next() is some((from, to)) {
    found = read_part(from, to) catch Damage(damage) { return Progress.report(from, damage) }
    Progress.add(found)
  }
}

fn Parts.take_next(edit self) -> (Int, Int)? {
  if @next == @end or @is_damaged() { return none }
  to = min(@next + @part_bytes, @end)
  (replace(edit @next, to), to)
}

fn Parts.add(edit self, found: Summary) { @summary.add(found) }

// The parts before this one are all finished too, so the damage that's kept is the scan's first.
fn Parts.report(edit self, from: Int, damage: Damage) {
  if @damage is some((earlier, _)) and earlier < from { return }
  @damage = (from, damage)
}

fn Parts.is_damaged(self) -> Bool { @damage is not none }

fn Parts.finish(self) -> Summary fails Damage {
  if @damage is some((_, damage)) { fail damage }
  @summary
}
