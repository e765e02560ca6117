// Ten teeth and twenty have pitch radii of 220 and 440, and tips that reach 256 and 476.
const small = Wheel { x: 1000, y: 1000, teeth: 10 }

fn large(away: Int) -> Wheel { Wheel { x: 1000 + away, y: 1000, teeth: 20 } }

test "wheels mesh only where their pitch circles touch" {
  expect are_meshed(small, large(each(660, 664)))
  expect not are_meshed(small, large(each(0, 659, 665)))
}

test "wheels are apart only if paper shows between their teeth" {
  expect are_apart(small, large(772))
  expect not are_apart(small, large(each(0, 660, 732, 771)))
}

test "a wheel can't hang over the edge" {
  expect Wheel.at(sheet.point(256.0, 6944.0), 10) == Wheel { x: 256, y: 6944, teeth: 10 }
  expect Wheel.at(sheet.point(each(255.0, -1.0, 11745.0, F64.nan()), 3000.0), 10) is none
  expect Wheel.at(sheet.point(3000.0, each(255.0, 6945.0)), 10) is none
}

test "wheels at the mesh distance mesh in any direction" (a: Teeth, b: Teeth, angle: u16) {
  first = Wheel { x: 5000, y: 3000, teeth: a }
  center = first.center() + sheet.polar(mesh_distance(a, b), F64(angle) / 100.0)
  expect Wheel.at(center, b) is some(second) and are_meshed(first, second)
}
