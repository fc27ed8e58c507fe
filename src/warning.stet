// Why the list of a run that has succeeded may still mislead.

pub type Warning = groundless(points: Int) | no_low_point | sparse

pub Warning is Shown {
  fn text(self) -> Text {
    match self {
      :groundless(points) => "left out {points} {if points == 1 { "point" } else { "points" }} with no ground nearby, so try a larger --patch"
      :no_low_point => "no point is under 2 m. If the scan has elevations, add --elevations"
      :sparse => "the scan is sparse, so some of these trees may be false. Try a larger --cell"
    }
  }
}
