// A wheel is the place and size of a gear, with nothing about how it turns.
import ./sheet { Point }

pub const min_teeth = 8
pub const max_teeth = 26

// All teeth are the same size, so a wheel's radius is in proportion to how many it has.
pub const radius_per_tooth = 22

// How far a tooth reaches beyond the pitch circle, on which meshed wheels roll against each other.
pub const tooth_reach = 36

// How far apart two pitch circles may be and still mesh. It allows for rounding the axles' places.
pub const mesh_slack = 4

// The least paper that shows between the teeth of two wheels that aren't meshed.
pub const clearance = 40

pub type Teeth = Int where min_teeth <= it <= max_teeth
pub type Across = Int where 0 <= it <= sheet.width
pub type Down = Int where 0 <= it <= sheet.height

pub data Wheel { x: Across, y: Down, teeth: Teeth }

// Returns none if any of the wheel would hang over the edge of the sheet.
pub fn Wheel.at(center: Point, teeth: Teeth) -> Wheel? {
  x = try Across.of(try center.x.round().to_int())
  y = try Down.of(try center.y.round().to_int())
  wheel = Wheel { x, y, teeth }
  margin = min(min(x, sheet.width - x), min(y, sheet.height - y))
  if margin >= wheel.tip_radius() { wheel } else { none }
}

// Moves a point of the sheet in from the edge, just far enough for the smallest wheel to sit there.
pub fn clear_of_edge(point: Point) -> Point {
  if not sheet.has(point) { return point }
  corner = sheet.point(F64(sheet.width), F64(sheet.height))
  margin = F64(min_teeth * radius_per_tooth + tooth_reach)
  sheet.point(point.x.clamp(margin, corner.x - margin), point.y.clamp(margin, corner.y - margin))
}

pub fn Wheel.center(self) -> Point { sheet.point(F64(@x), F64(@y)) }

pub fn Wheel.pitch_radius(self) -> Int { @teeth * radius_per_tooth }

pub fn Wheel.tip_radius(self) -> Int { @pitch_radius() + tooth_reach }

// How far a point is outside the tips of the teeth. It's negative for a point on the wheel.
pub fn Wheel.distance_to(self, point: Point) -> F64 {
  sheet.distance(@center(), point) - F64(@tip_radius())
}

pub fn square(n: Int) -> Int { n * n }

pub fn squared_distance(a: Wheel, b: Wheel) -> Int { square(a.x - b.x) + square(a.y - b.y) }

pub fn are_meshed(a: Wheel, b: Wheel) -> Bool {
  touching = a.pitch_radius() + b.pitch_radius()
  square(touching) <= squared_distance(a, b) <= square(touching + mesh_slack)
}

pub fn are_apart(a: Wheel, b: Wheel) -> Bool {
  squared_distance(a, b) >= square(a.tip_radius() + b.tip_radius() + clearance)
}

// The distance to put between two axles, so that their wheels still mesh after rounding.
pub fn mesh_distance(a: Teeth, b: Teeth) -> F64 { F64((a + b) * radius_per_tooth + mesh_slack / 2) }
