// A stroke is a line that the pen drew, measured for how large a gear suits each part of it.
import ./sheet { Point, distance }
import ./wheel { Teeth, clear_of_edge, max_teeth, min_teeth, radius_per_tooth }

const spacing = 40.0

// How far the line may bow under a gear, as a share of the gear's radius.
const most_bow = 0.12

// `points` are evenly spaced, and `room` has the most teeth that suit the curve at each.
pub type Stroke { pub readonly points: List<Point>, pub readonly room: List<Teeth> }

pub fn Stroke.new(trail: [Point]) -> Stroke { measured(evenly_spaced(trail)) }

// The line for gears to follow, which keeps clear of the edge where the pen didn't.
pub fn Stroke.for_gears(trail: [Point]) -> Stroke {
  measured(evenly_spaced(trail).map(clear_of_edge))
}

fn measured(rough: [Point]) -> Stroke {
  points = evenly_spaced(smoothed(rough))
  room = List.filled_by(points.size, at => room_at(points, at))
  Stroke { points, room }
}

pub fn evenly_spaced(trail: [Point]) -> List<Point> {
  var last = trail.first() else return []
  var points: List<Point> = [last]
  for next in trail {
    while distance(last, next) >= spacing {
      last = last.mix(next, spacing / distance(last, next))
      points.push(last)
    }
  }

  points
}

// Averages out the tremor of a hand, which would otherwise count as tight curves.
fn smoothed(points: [Point]) -> List<Point> {
  List.filled_by(points.size, at => {
    reach = min(3, min(at, points.size - 1 - at))
    var total = sheet.point(0.0, 0.0)
    for point in points[at - reach..at + reach + 1] { total += point }
    total / F64(2 * reach + 1)
  })
}

fn room_at(points: [Point], at: Int) -> Teeth {
  var teeth: Teeth = min_teeth
  while teeth < max_teeth and is_straight_enough(points, at, teeth + 1) { teeth += 1 }
  teeth
}

fn is_straight_enough(points: [Point], at: Int, teeth: Teeth) -> Bool {
  reach = (F64(teeth * radius_per_tooth) / spacing).round().to_int_clamped()
  if points.size <= 2 * reach { return false }
  middle = at.clamp(reach, points.size - 1 - reach)
  bow = distance(points[middle], points[middle - reach].mix(points[middle + reach], 0.5))
  bow <= most_bow * F64(reach) * spacing
}

// The first point, from `start` on, that's at least `radius` from `center`.
pub fn Stroke.leaves_circle(self, start: Size, center: Point, radius: F64) -> Size? {
  start + try @points[start..].find_where(point => distance(center, point) >= radius)
}

pub fn Stroke.part(self, from: Size, to: Size) -> Stroke {
  Stroke { points: @points[from..to + 1], room: @room[from..to + 1] }
}

pub fn Stroke.nearest(self, point: Point) -> Size {
  var best: Size = 0, least = F64.infinity()
  for at, own in @points {
    (across, down) = (own.x - point.x, own.y - point.y)
    squared = across * across + down * down
    if squared < least {
      best = at
      least = squared
    }
  }

  best
}

// Follows the line from `start` for as long as that gets nearer to a point.
pub fn Stroke.approach(self, start: Size, point: Point) -> Size {
  var at = start
  while at + 1 < @points.size and distance(@points[at + 1], point) < distance(@points[at], point) {
    at += 1
  }

  at
}

// The room at the tightest place between two points. Going by that, a gear can't skip a corner.
pub fn Stroke.least_room(self, from: Size, to: Size) -> Teeth {
  @room[from..to + 1].min() else panic("the points are out of order")
}
