import ../rules/gear { Gear, play, ticks_per_tooth }
import ../rules/wheel { mesh_distance }

// The corners of a gear's teeth, where they are on the sheet.
fn placed_rim(gear: Gear, travel: Int) -> List<Point> {
  turn = polar(1.0, gear.degrees(travel).to_radians())
  rim(gear.wheel.teeth).map(corner => gear.wheel.center() + corner.rotate(turn))
}

// A point is inside an outline if a ray from it crosses an odd number of edges.
fn is_inside(point: Point, outline: [Point]) -> Bool {
  var crossings = 0
  for i, a in outline {
    b = outline[(i + 1) % outline.size]
    if (a.y > point.y) == (b.y > point.y) { continue }
    if point.x < a.x + (b.x - a.x) * (point.y - a.y) / (b.y - a.y) { crossings += 1 }
  }

  crossings % 2 == 1
}

fn cuts_into(a: Gear, b: Gear, travel: Int) -> Bool {
  outline = placed_rim(b, travel)
  placed_rim(a, travel)
    .any(corner => b.wheel.distance_to(corner) < 0.0 and is_inside(corner, outline))
}

fn meshed_pair(first: Teeth, second: Teeth, angle: F64, error: Int) -> (Gear, Gear) {
  a = Gear { wheel: Wheel { x: 5000, y: 3000, teeth: first } }
  center = a.wheel.center() + polar(mesh_distance(first, second), angle)
  b = Gear.driven_by(a, Wheel.at(center, second) else panic("it's on the sheet"))
  (a, Gear { ..b, phase: (b.phase + error).floor_mod(ticks_per_tooth) })
}

test "meshed teeth never cut into each other" (
  first: Teeth,
  second: Teeth,
  angle: u16,
  travel: u16,
) {
  (a, b) = meshed_pair(first, second, F64(angle) / 100.0, each(-play, 0, play))
  for step in 0..10 {
    expect not cuts_into(a, b, Int(travel) + step * 100)
    expect not cuts_into(b, a, Int(travel) + step * 100)
  }
}

// A link can hold a mesh that's tighter or looser than any that the pen makes.
test "teeth don't cut into each other in the tightest mesh or the loosest, for any two sizes" {
  set_time_limit(120s)
  a = Gear { wheel: Wheel { x: 5000, y: 3000, teeth: each(8..=26) }, phase: 370 }
  for teeth in 8..=26 {
    for (slack, error) in [(0, -play), (0, play), (4, -play), (4, play)] {
      wheel = Wheel { x: 5000 + 22 * (a.wheel.teeth + teeth) + slack, y: 3000, teeth }
      timed = Gear.driven_by(a, wheel)
      b = Gear { ..timed, phase: (timed.phase + error).floor_mod(ticks_per_tooth) }
      for travel in 0..ticks_per_tooth by 50 {
        expect not cuts_into(a, b, travel) and not cuts_into(b, a, travel)
      }
    }
  }
}

test "teeth that are badly timed do cut into each other" {
  (a, b) = meshed_pair(12, 20, 1.0, 250)
  expect cuts_into(a, b, 0)
}

test "no tooth is drawn beyond the circle that the rules keep clear" {
  wheel = Wheel { x: 0, y: 0, teeth: each(8..=26) }
  expect rim(wheel.teeth).all(corner => wheel.distance_to(corner) < 0.001)
  expect rim(wheel.teeth).all(corner => corner.length() < F64(22 * wheel.teeth + 36) + 0.001)
  expect rim(wheel.teeth).count(corner => wheel.distance_to(corner) > -0.001) == 2 * wheel.teeth
}
