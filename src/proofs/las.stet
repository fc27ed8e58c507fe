part of las

proof fn drift_is_harmless(axis: Axis, step_mm: Int, offset_mm: Int, stored: u32) {
  spec step_error = axis.scale * 1000.0 - F64(step_mm)
  spec offset_error = axis.offset * 1000.0 - F64(offset_mm)

  require 1 <= step_mm <= 1000, -grid.max_coordinate_mm <= offset_mm <= grid.max_coordinate_mm
  require 0.0 <= axis.scale <= 2.0, axis.offset.abs() <= 2e9
  require step_error.abs() * F64(1 << 31) + offset_error.abs() <= 0.49

  claim axis.rounds_to(stored, i32.wrap(stored) * step_mm + offset_mm)

  count = i32.wrap(stored)
  unfold axis.rounds_to(stored, count * step_mm + offset_mm)
  error_grows_in_proportion(step_error, F64(count))
  errors_add_up(axis.scale, axis.offset, F64(step_mm), F64(offset_mm), F64(count))
  conversion_is_close(count, step_mm, offset_mm)
}

proof fn error_grows_in_proportion(error: F64, count: F64) {
  require error.abs() <= 1.0, count.abs() <= F64(1 << 31)

  claim (count * error).abs() <= error.abs() * F64(1 << 31) + 0.0001
}

proof fn errors_add_up(scale: F64, offset: F64, step_mm: F64, offset_mm: F64, count: F64) {
  require 0.0 <= scale <= 2.0, offset.abs() <= 2e9, count.abs() <= F64(1 << 31)
  require 1.0 <= step_mm <= 1000.0, offset_mm.abs() <= 1e12
  require (count * (scale * 1000.0 - step_mm)).abs() + (offset * 1000.0 - offset_mm).abs() <= 0.491

  claim ((count * scale + offset) * 1000.0 - (count * step_mm + offset_mm)).abs() <= 0.497
}

proof fn conversion_is_close(count: i32, step_mm: Int, offset_mm: Int) {
  require 1 <= step_mm <= 1000, -grid.max_coordinate_mm <= offset_mm <= grid.max_coordinate_mm

  spec exact = count * step_mm + offset_mm
  claim -(1 << 42) <= exact <= 1 << 42
  claim (F64(exact) - (F64(count) * F64(step_mm) + F64(offset_mm))).abs() <= 0.002
}

proof fn wrapping_is_harmless(steps: Steps, range: Range, first: Int, offset_mm: Int, stored: u32) {
  spec last = first + steps.last_step

  require i32.min_value() <= first, last <= i32.max_value(), steps.first == u32.wrap(first)
  require range.low <= first * steps.step_mm + offset_mm,
    last * steps.step_mm + offset_mm <= range.high
  require steps.first_distance == first * steps.step_mm + offset_mm - range.origin

  spec (distance, is_in_doubt) = (steps.measure(stored).0, steps.measure(stored).1)
  claim is_in_doubt == not first <= i32.wrap(stored) <= last
  claim is_in_doubt or range.origin + distance == i32.wrap(stored) * steps.step_mm + offset_mm
  claim is_in_doubt or range.low <= range.origin + distance <= range.high
}
