// Which way up the sheet is seen. The screen, the pointer, the arrow keys and the saved picture all
// go by this file. Its functions describe one turn, and orientation.tests holds them to each other.
import ../rules/sheet { Point, height, point, width }

// An upright sheet has had a quarter turn clockwise.
pub type Orientation = wide | upright

// The sheet's width and height as it's seen.
pub table Orientation.size(self) -> (Int, Int) {
  :wide    => (width, height)
  :upright => (height, width)
}

// The SVG transform from the sheet's own coordinates to where things are seen.
pub fn Orientation.transform(self) -> Text {
  if self == :upright { "translate({height} 0) rotate(90)" } else { "rotate(0)" }
}

// The direction on the sheet that's seen as this one. It undoes the transform's turn.
pub fn Orientation.sheet_direction(self, seen: Point) -> Point {
  if self == :upright { point(seen.y, -seen.x) } else { seen }
}

// The place on the sheet that's seen at these shares of the way across and down it.
pub fn Orientation.sheet_place(self, across: F64, down: F64) -> Point {
  top_left = if self == :upright { point(0.0, 1.0) } else { point(0.0, 0.0) }
  (top_left + @sheet_direction(point(across, down))).times(point(F64(width), F64(height)))
}
