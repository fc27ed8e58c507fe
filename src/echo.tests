fn parsed(number: Str) -> Elevation? {
  parse_elevation(number, number.to_float() else panic("it's a number"))
}

test parsed {
  "861.4"                          => 861_400
  "+.5"                            => 500
  "-12."                           => -12_000
  "100.0005"                       => 100_001
  "100.0015"                       => 100_002
  "-100.0005"                      => -100_000
  "-0.0005"                        => 0
  "100.00049999999999999999999"    => 100_000
  "-100.00050000000000000000001"   => -100_001
  "1.0000005E+3"                   => 1_000_001
  "-86140e-0000000000000000000003" => -86_140
  "1e-99999999999999999999"        => 0
  "9000"                           => 9_000_000
  "-500.000"                       => -500_000
  "9000.00000000000000000001"      => none
  "-500.0001"                      => none
  "-9999"                          => none
  "1e300"                          => none
}

// Writes a length in hundredths of a nanometer, in one of several ways.
fn written(length: Int, exponent: Int) -> Text {
  digits = "{length.abs()}".pad_start(20, '0')
  point = digits.size - 11 - exponent
  number = "{if length < 0 { "-" } else { "" }}{digits[..point]}.{digits[point..]}"
  if exponent == 0 { number } else { "{number}e{exponent}" }
}

test "a part of a millimeter is rounded in the same way at every elevation" (whole: Elevation) {
  (part, up) =
    each((0, 0), (1, 0), (49_999_999, 0), (50_000_000, 1), (50_000_001, 1), (99_999_999, 1))
  found = parsed(written(whole * 100_000_000 + part, each(0, -11, 3)))
  expect found == if whole == highest_mm and part > 0 { none } else { some(whole + up) }
}
