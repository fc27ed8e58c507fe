// Divides numbers below 2^31 exactly, by multiplying (Granlund and Montgomery, 1994).
import ./places { square_mm }

pub type Divisor { multiplier: u32, shift: Int } where 0 <= shift <= 30

pub fn Divisor.new(divisor: Int) -> Divisor {
  require 1 <= divisor <= square_mm

  claim result.is_for(divisor)

  shift = (divisor - 1).bit_width()
  Divisor { multiplier: u32((1 << (31 + shift)).ceil_div(divisor)), shift }
}

pub inline fn Divisor.divide(self, number: u32) -> u32 {
  u32((u64(number <<% 1) * u64(@multiplier)) >> 32) >> @shift
}

pub proof fn a_divisor_is_exact(divisor: Divisor, cell_mm: Int, number: u32) {
  require divisor.is_for(cell_mm), number < 1 << 31

  claim divisor.divide(number) == number / cell_mm

  scale = 1 << (31 + divisor.shift)
  rounding_up_is_harmless(number, cell_mm, divisor.multiplier, scale)
}

// The multiplier is a power of two over `cell_mm`, rounded up.
pub spec fn Divisor.is_for(self, cell_mm: Int) -> Bool {
  1 <= cell_mm <= 1 << @shift
    and 1 << (31 + @shift) <= @multiplier * cell_mm < (1 << (31 + @shift)) + cell_mm
}

proof fn rounding_up_is_harmless(number: Int, cell_mm: Int, multiplier: Int, scale: Int) {
  require 0 <= number,
    1 <= cell_mm,
    scale <= multiplier * cell_mm < scale + cell_mm,
    number * cell_mm < scale

  claim number * multiplier / scale == number / cell_mm

  quotient = number / cell_mm
  prove quotient * scale <= number * multiplier
  prove number * multiplier < (quotient + 1) * scale
}
