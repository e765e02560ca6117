import ./doodles { lines }
import ./samples { Sample }
import ./wheel { Across, Down, Wheel }

const snail = Sample.snail.machine()

// How far a point is from the nearest part of a line.
fn distance_from(trail: [Point], point: Point) -> F64 {
  var nearest = sheet.distance(trail[0], point)
  for i in 1..trail.size {
    for step in 0..=2000 {
      nearest = min(nearest, sheet.distance(trail[i - 1].mix(trail[i], F64(step) / 2000.0), point))
    }
  }

  nearest
}

// Where two gears' teeth interlock, a point is on just one of them, so a rub has to go deeper.
test "a rub takes the gears that it goes over, and no others" (corners: [(Across, Down); 3]) {
  trail = lines(corners.map(((x, y)) => (Int(x), Int(y))))
  doomed = gears_under(snail, trail)
  for i, gear in snail.gears {
    outside = distance_from(trail, gear.wheel.center()) - F64(gear.wheel.tip_radius())
    expect if doomed.has(i) { outside < 40.0 } else { outside > -80.0 }
  }
}

// The belt's runs are at y = 2780 and 3220. A third gear lies under the upper one.
fn belted_pair(is_crossed: Bool = false) -> Machine {
  (from, to) = (Wheel { x: 2000, y: 3000, teeth: 20 }, Wheel { x: 8000, y: 3000, teeth: 20 })
  Machine()
    .plus_wheel(from)
    .plus_wheel(to)
    .plus_wheel(Wheel { x: 6000, y: 2700, teeth: 8 })
    .plus_belt(Belt { from, to, is_crossed })
}

fn takes_belt(machine: Machine, places: [(Int, Int)]) -> Bool {
  trail = lines(places)
  belts_under(machine, trail, gears_under(machine, trail)) == machine.belts
}

test "over bare paper the eraser takes a belt that has a run within 150" {
  for y in [2631, 2780, 2929, 3071, 3369] { expect takes_belt(belted_pair(), [(4000, y)]) }
  for y in [2629, 2931, 3069, 3371] { expect not takes_belt(belted_pair(), [(4000, y)]) }
  expect takes_belt(belted_pair(), [(4000, 500), (4000, 6000)])

  // A run ends at its pulley, and those of a crossed belt meet in the middle.
  expect not takes_belt(belted_pair(), [(9000, 2780)])
  expect takes_belt(belted_pair(is_crossed: true), [(5000, 3000)])
  expect not takes_belt(belted_pair(is_crossed: true), [(5000, 3220)])
}

test "on a gear the eraser takes that gear's own belts, and none that passes over it" {
  expect takes_belt(belted_pair(), [(each(2000, 8000), 3000)])
  expect not takes_belt(belted_pair(), [(6000, 2780)])
}
