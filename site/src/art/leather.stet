// How a belt looks, on the screen and in the saved picture: a strap, with stitches that travel.
import ../rules/pulley { Course, travel_per_tick }

// A belt is drawn by stroking its course once for each of these, in order.
pub table Layer | color: Literal | width: Int {
  edge          | "#3f2211"      | 64
  strap         | "#96552a"      | 44
  stitches      | "#f6e3b8"      | 16
}

// From one stitch to the next. A whole number of them go round, so that no seam stands still.
pub fn stitch_spacing(course: Course) -> F64 { course.length() / (course.length() / 170.0).round() }

pub fn dashes(spacing: F64) -> Text {
  "{(spacing * 0.4).to_fixed(3)} {(spacing * 0.6).to_fixed(3)}"
}

// Where the stitches are, once the belt's first gear has turned clockwise by `ticks`.
pub fn dash_offset(spacing: F64, ticks: Int) -> F64 {
  (-F64(ticks) * travel_per_tick).floor_mod(spacing)
}
