import ./wheel { are_apart }

test "a belt is taut round pulleys of half the size of its gears, and crosses itself if it's crossed" (
  belt: Belt,
) {
  if not are_apart(belt.from, belt.to) { return }
  course = Course.of(belt)
  for (wheel, wrap, next, is_clockwise) in [
    (belt.from, course.first, course.second, true),
    (belt.to, course.second, course.first, not belt.is_crossed),
  ] {
    axle = wheel.center()
    expect wrap.all(point => distance(axle, point).is_near(F64(11 * wheel.teeth), 0.001))
    for i in 1..wrap.size {
      expect ((wrap[i - 1] - axle).cross(wrap[i] - axle) > 0.0) == is_clockwise
    }

    // The run that leaves this pulley is square to its radius there, and to the other's.
    (leaves, lands) = (wrap[wrap.size - 1], next[0])
    run = (lands - leaves).normalize_or_zero()
    other = if wheel == belt.from { belt.to } else { belt.from }
    expect run.dot(leaves - axle).is_near(0.0, 0.001)
    expect run.dot(lands - other.center()).is_near(0.0, 0.001)
    expect ((leaves - axle).cross(run) > 0.0) == is_clockwise
  }
}

test "an open belt on equal pulleys is as long as one of them is round, and twice their distance" {
  belt = Belt {
    from: Wheel { x: 1000, y: 1000, teeth: 10 },
    to: Wheel { x: 4000, y: 5000, teeth: 10 },
  }

  expect Course.of(belt).length().is_near(691.15 + 10000.0, 0.5)
}

test "a dragged belt reaches the pointer, even one that's on its own axle" (
  start: Wheel,
  to: Wheel,
) {
  for pointer in [to.center(), start.center()] {
    points = Course.pulled(start, none, pointer).points()
    expect points.all(point => point.is_finite())
    expect points.any(point => distance(point, pointer) <= max(60.1, F64(11 * start.teeth) + 0.1))
  }
}
