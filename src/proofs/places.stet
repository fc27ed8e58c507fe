part of places

proof fn a_run_is_skipped(points: Places, bounds: Bounds, from: Int, to: Int) {
  require 0 <= from <= to
  decreases to - from

  claim if every place in from..to { not points.is_within(bounds, place) } {
    points.places_within(bounds, to) == points.places_within(bounds, from)
  }

  if from < to { a_run_is_skipped(points, bounds, from, to - 1) }
}

proof fn a_run_is_kept(points: Places, bounds: Bounds, from: Int, to: Int) {
  require 0 <= from <= to
  decreases to - from

  claim if every place in from..to { points.is_within(bounds, place) } {
    points.places_within(bounds, to) == points.places_within(bounds, from) + range_list(from, to)
  }

  if from < to { a_run_is_kept(points, bounds, from, to - 1) }
}
