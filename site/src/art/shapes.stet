// The outlines of gears, their frame and lines, as SVG paths. A gear's is centered on the origin,
// with a tooth due east.
import math { tau }
import ../rules/machine { Machine }
import ../rules/pulley
import ../rules/sheet { Point, polar }
import ../rules/wheel { Teeth, Wheel, radius_per_tooth, tooth_reach }

const pressure_angle = 25.0.to_radians()

// A tooth takes up less than half of the pitch, which leaves the play that gear.stet counts on.
const tooth_share = 0.44
const root_depth = 46

pub const ink: Literal = "#33261a"
pub const pencil: Literal = "#6f6250"
pub const steel: Literal = "#f4ecd8"
const metals: List<Literal> = ["#dfae45", "#cf7d4e", "#7fae9f", "#e9c877", "#9fadb8"]

// A gear's color comes from its place, so that it stays the same when others are erased.
pub fn metal(wheel: Wheel) -> Literal { metals[(wheel.x + wheel.y + wheel.teeth) % metals.size] }

// The corners of the toothed edge, clockwise.
pub fn rim(teeth: Teeth) -> List<Point> {
  pitch = teeth * radius_per_tooth
  radii = [-root_depth, -16, 0, tooth_reach / 2, tooth_reach].map(height => F64(pitch + height))
  var corners = List<Point>()
  for tooth in 0..teeth {
    middle = tau * F64(tooth) / F64(teeth)
    for radius in radii {
      corners.push(polar(radius, middle - half_width(teeth, radius)))
    }

    for radius in reverse radii {
      corners.push(polar(radius, middle + half_width(teeth, radius)))
    }
  }

  corners
}

// The angle from the middle of a tooth to its flank. Flanks are involutes, as on real gears.
fn half_width(teeth: Teeth, radius: F64) -> F64 {
  base = F64(teeth * radius_per_tooth) * pressure_angle.cos()
  at_pitch = tooth_share * tau / F64(2 * teeth)
  at_pitch + involute(pressure_angle) - involute(min(base / radius, 1.0).acos())
}

fn involute(angle: F64) -> F64 { angle.tan() - angle }

// The whole gear, with its openings. Fill it by the even-odd rule.
pub fn body(teeth: Teeth) -> Text {
  var path = "M" + rim(teeth).map(coordinates).join("L") + "Z"
  count = if teeth < 12 { 3 + teeth % 2 } else { 4 + teeth % 3 }
  for i in 0..count {
    (from, to) = (tau * F64(i) / F64(count), tau * F64(i + 1) / F64(count))
    path += if teeth < 12 {
      drilled_hole(hub_radius(teeth), teeth * radius_per_tooth - root_depth, from)
    } else {
      between_spokes(teeth, from, to)
    }
  }

  path
}

pub fn hub_radius(teeth: Teeth) -> Int { 8 + 3 * teeth }

// The pulley on a belted gear's hub, with holes that show it turning. Fill it by the even-odd rule.
pub fn pulley_body(teeth: Teeth) -> Text {
  outer = pulley.radius(teeth)
  holes = List.filled_by(4, i => drilled_hole(hub_radius(teeth), outer - 30, tau * F64(i) / 4.0))
  disc(sheet.point(0.0, 0.0), outer) + holes.join("")
}

fn drilled_hole(inner: Int, outer: Int, angle: F64) -> Text {
  disc(polar(F64(inner + outer) / 2.0, angle), (outer - inner) / 4)
}

fn disc(center: Point, radius: Int) -> Text {
  half = "a{radius} {radius} 0 1 0"
  "M{coordinates(center)}m{-radius} 0{half} {2 * radius} 0{half} {-2 * radius} 0Z"
}

fn between_spokes(teeth: Teeth, from: F64, to: F64) -> Text {
  inner = F64(hub_radius(teeth) + 36)
  outer = F64(teeth * (radius_per_tooth - 1) - root_depth - 30)
  half_spoke = F64(10 + teeth)
  start = coordinates(polar(outer, from + half_spoke / outer))
  along_rim = "A{outer} {outer} 0 0 1 {coordinates(polar(outer, to - half_spoke / outer))}"
  down_spoke = "L{coordinates(polar(inner, to - half_spoke / inner))}"
  along_hub = "A{inner} {inner} 0 0 0 {coordinates(polar(inner, from + half_spoke / inner))}"
  "M{start}{along_rim}{down_spoke}{along_hub}Z"
}

// The bars that hold each pair of meshed axles, behind the gears.
pub fn frame(machine: Machine) -> Text {
  var path = ""
  for i, gear in machine.gears {
    for neighbor in machine.neighbors(i) {
      other = machine.gears[neighbor].wheel
      if neighbor < i { path += "M{gear.wheel.x} {gear.wheel.y}L{other.x} {other.y}" }
    }
  }

  path
}

pub fn line(points: [Point]) -> Text {
  if points.is_empty() { "" } else { "M" + points.map(coordinates).join("L") }
}

fn coordinates(point: Point) -> Text { "{point.x.to_fixed(1)} {point.y.to_fixed(1)}" }
