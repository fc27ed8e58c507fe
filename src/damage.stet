// What can be wrong with a scan's contents.
import ./meters { Meters }

pub table Flaw    | message: LogLine {
  not_a_point     | "expected three numbers: x, y and a height"
  empty_field     | "a tab marks an empty field before the third number"
  too_tall        | "a height is over 600 m from the ground. If the scan has elevations, add --elevations"
  too_far         | "a coordinate is beyond 1e9 m"
  bad_elevation   | "an elevation is below -500 m or above 9,000 m"
  far_from_ground | "a height is over 600 m from the ground"
  long_line       | "the line is longer than 4,096 bytes"
  lost_break      | "the line has a zero byte, or a carriage return that isn't at its end"
  cut_short       | "the scan doesn't end with a line break, so it may have been cut short. If it's whole, add a line break"
  wrong_order     | "the first three columns have to be x, y and height"
  bad_header      | "the LAS header is damaged, or isn't for a version from 1.0 to 1.4"
  compressed      | "it's compressed (LAZ), and has to be converted to LAS first"
  wrong_count     | "it doesn't have the number of points that its header says, so it may have been cut or joined"
  wrong_end       | "it doesn't end where its header says, so it may have been cut or joined"
  changed         | "the scan changed between the two passes"
}

// Lines and points count from 1, and a position is in millimeters.
pub type Place = whole_file | line(Int) | point(Int) | position(x: Int, y: Int)

pub data Damage { place: Place = :whole_file, flaw: Flaw }

pub Damage is Shown {
  fn text(self) -> LogLine {
    match @place {
      :whole_file => @flaw.message
      :line(number) => "line {number}: {@flaw.message}"
      :point(number) => "point {number}: {@flaw.message}"
      :position(x, y) => "at x {Meters.units(x)}, y {Meters.units(y)}: {@flaw.message}"
    }
  }
}
