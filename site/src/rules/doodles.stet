// Lines for a pen to follow.
import math { tau }
import ./sheet { Point, point, polar }

// Follows a formula, which is given a number that goes from 0 to 1.
pub fn curve(place: fn(F64) -> Point) -> List<Point> {
  List.filled_by(241, step => place(F64(step) / 240.0))
}

pub fn circle(x: F64, y: F64, radius: F64) -> List<Point> {
  curve(along => point(x, y) + polar(radius, along * tau))
}

pub fn lines(corners: [(Int, Int)]) -> List<Point> {
  corners.map(((x, y)) => point(F64(x), F64(y)))
}
