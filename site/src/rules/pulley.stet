// Where a belt lies on the sheet.
import math { tau }
import ./belt { Belt }
import ./gear { ticks_per_tooth }
import ./sheet { Point, bearing, distance, polar }
import ./wheel { Teeth, Wheel, radius_per_tooth }

// A pulley is half its gear's size.
const pulley_per_tooth = radius_per_tooth / 2

// How far a belt travels while its gears turn by one tick, whatever their size.
pub const travel_per_tick = tau * F64(pulley_per_tooth) / F64(ticks_per_tooth)

// A belt that's being dragged goes round a finger of this radius.
const finger = 60.0

// How many straight pieces make up a belt's way round one pulley.
const pieces = 32

pub fn radius(teeth: Teeth) -> Int { teeth * pulley_per_tooth }

data Pulley { center: Point, radius: F64 }

fn Pulley.on(wheel: Wheel) -> Pulley {
  Pulley { center: wheel.center(), radius: F64(radius(wheel.teeth)) }
}

// The part of a belt that's round each of its pulleys. A straight run leads from the end of each to
// the start of the other. They go the way that the belt does when `first` turns clockwise.
pub data Course { first: List<Point>, second: List<Point> }

pub fn Course.of(belt: Belt) -> Course {
  Course.round(Pulley.on(belt.from), Pulley.on(belt.to), is_crossed: belt.is_crossed)
}

// A belt that has been put on `start`, and pulled to a pointer that may be over another wheel.
pub fn Course.pulled(start: Wheel, end: Wheel?, pointer: Point) -> Course {
  first = Pulley.on(start)
  if end is some(wheel) and wheel != start { return Course.round(first, Pulley.on(wheel)) }
  reach = max(distance(first.center, pointer), first.radius)
  center = first.center + polar(reach, bearing(first.center, pointer))
  Course.round(first, Pulley { center, radius: finger })
}

// Neither pulley may be inside the other.
fn Course.round(first: Pulley, second: Pulley, is_crossed: Bool = false) -> Course {
  heading = bearing(first.center, second.center)

  // A crossed belt meets its second pulley on the opposite side, as if that were inside out.
  far = if is_crossed { -second.radius } else { second.radius }
  aside = ((first.radius - far) / distance(first.center, second.center)).acos()
  far_sweep = if is_crossed { 2.0 * aside - tau } else { 2.0 * aside }
  Course {
    first: arc(first.center, first.radius, heading + aside, tau - 2.0 * aside),
    second: arc(second.center, far, heading - aside, far_sweep),
  }
}

fn arc(center: Point, reach: F64, start: F64, sweep: F64) -> List<Point> {
  List.filled_by(pieces + 1, i => center + polar(reach, start + sweep * F64(i) / F64(pieces)))
}

// The straight parts, each from one pulley to the other.
pub fn Course.runs(self) -> List<(Point, Point)> {
  [(@first[pieces], @second[0]), (@second[pieces], @first[0])]
}

// The whole way round, and back to where it began.
pub fn Course.points(self) -> List<Point> { @first + @second + [@first[0]] }

pub fn Course.length(self) -> F64 {
  points = @points()
  List.filled_by(points.size - 1, i => distance(points[i], points[i + 1])).sum()
}
