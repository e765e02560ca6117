import ./doodles { lines }
import ./samples { Sample }
import ./wheel { Across, Down }

const snail = Sample.snail.machine()

// How far a point is from the nearest part of a line.
fn distance_from(trail: [Point], point: Point) -> F64 {
  var nearest = sheet.distance(trail[0], point)
  for i in 1..trail.size {
    for step in 0..=2000 {
      nearest = min(nearest, sheet.distance(trail[i - 1].mix(trail[i], F64(step) / 2000.0), point))
    }
  }

  nearest
}

// Where two gears' teeth interlock, a point is on just one of them, so a rub has to go deeper.
test "a rub takes the gears that it goes over, and no others" (corners: [(Across, Down); 3]) {
  trail = lines(corners.map(((x, y)) => (Int(x), Int(y))))
  doomed = gears_under(snail, trail)
  for i, gear in snail.gears {
    outside = distance_from(trail, gear.wheel.center()) - F64(gear.wheel.tip_radius())
    expect if doomed.has(i) { outside < 40.0 } else { outside > -80.0 }
  }
}
