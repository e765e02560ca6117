fn wheel(x: Int, y: Int, teeth: Int = 10) -> Wheel { Wheel { x, y, teeth } }

fn built(wheels: [Wheel]) -> Machine {
  var machine = Machine()
  for next in wheels { machine = machine.plus_wheel(next) }
  machine
}

// Wheels of ten teeth mesh when they're 440 apart.
const ring = [wheel(1000, 1000), wheel(1440, 1000), wheel(1440, 1440), wheel(1000, 1440)]

test "a wheel that's neither meshed nor clear is refused" {
  expect built([wheel(1000, 1000), wheel(each(1000, 1439, 1445, 1551), 1000)]) fails Refusal.overlap
}

test "three gears in a ring would jam" {
  expect built([wheel(1000, 1000), wheel(1440, 1000), wheel(1220, 1383)]) fails Refusal.odd_loop
}

test "four gears in a square take turns in their direction" {
  machine = built(ring)
  expect machine.gears.map(gear => gear.spin == :clockwise) == [true, false, true, false]
  expect machine.neighbors(0) == [1, 3]
}

test "an even ring is still refused if its last teeth would collide" {
  leaning = [
    wheel(1000, 1000, 20), wheel(1880, 1000, 20), wheel(1915, 1880, 20), wheel(1035, 1880, 20),
  ]
  expect built(leaning) fails Refusal.clashing_teeth
}

test "a gear between two trains brings the second into step, and leaves the first alone" {
  apart = built([wheel(1000, 1000), wheel(2192, 1312), wheel(1752, 1312)])
  expect apart.gears[0].train != apart.gears[1].train
  linked = apart.plus_wheel(wheel(1440, 1000))
  expect linked.gears.map(gear => gear.spin == :clockwise) == [true, false, true, false]
  expect linked.gears.all(gear => gear.train == 3)
  expect linked.gears[0].phase == 0
}

test "taking a gear out splits a line, but not a ring" {
  line = built(ring).without(3)
  expect line.gears.map(gear => gear.train) == [2, 2, 2]
  expect line.without(1).gears.map(gear => gear.train) == [0, 1]
}

test "a point finds the gear that it's deepest in" {
  machine = built(ring)
  expect machine.gear_at(Point { x: 1230.0, y: 1000.0 }) == 1
  expect machine.gear_at(Point { x: 1220.0, y: 1220.0 }) is none
}
