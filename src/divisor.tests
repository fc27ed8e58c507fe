test "a Divisor is exact on both sides of a multiple" (drawn: u32, near: u32) {
  divisor = ((Int(drawn) % square_mm) >> each(0, 10, 20)) + 1
  for multiple in [Int(near) % (1 << 31), (1 << 31) - 1].map(n => n.round_down(divisor)) {
    for number in max(multiple - 1, 0)..=multiple {
      expect Divisor(divisor).divide(u32(number)) == number / divisor
    }
  }
}
