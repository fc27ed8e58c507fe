// What can be wrong with a scan's contents.

pub table Flaw | message: LogLine {
  not_a_point  | "expected three numbers: x, y and a height"
  out_of_range | "a height is over 600 m from the ground, or a coordinate is beyond 1e9 m"
  long_line    | "the line is longer than 4,096 bytes"
}

// Lines count from 1.
pub type Place = line(Int)

pub data Damage { place: Place, flaw: Flaw }

pub Damage is Shown {
  fn text(self) -> LogLine {
    match @place {
      :line(number) => "line {number}: {@flaw.message}"
    }
  }
}
