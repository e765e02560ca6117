// The sheet of paper that everything is drawn on. A unit is about a tenth of a pixel, so that an
// axle can sit at whole coordinates, and the rules about distance can be exact.
import vectors { Vec2 }

pub const width = 12000
pub const height = 7200

pub type Point = Vec2<F64>

pub fn point(x: F64, y: F64) -> Point { Point { x, y } }

pub fn has(place: Point) -> Bool {
  0.0 <= place.x <= F64(width) and 0.0 <= place.y <= F64(height)
}

// Angles are in radians, and grow clockwise, since y grows downward.
pub fn polar(radius: F64, angle: F64) -> Point { point(radius * angle.cos(), radius * angle.sin()) }

pub fn distance(from: Point, to: Point) -> F64 { (to - from).length() }

pub fn bearing(from: Point, to: Point) -> F64 { (to.y - from.y).atan2(to.x - from.x) }

// How far a point is from the nearest part of a straight line between two others, which must
// differ.
pub fn distance_to_line(place: Point, from: Point, to: Point) -> F64 {
  along = (place - from).dot(to - from) / (to - from).length_squared()
  distance(place, from.mix(to, along.clamp(0.0, 1.0)))
}
