fn wheel(x: Int, y: Int, teeth: Int = 10) -> Wheel { Wheel { x, y, teeth } }

fn built(wheels: [Wheel]) -> Machine {
  var machine = Machine()
  for next in wheels { machine = machine.plus_wheel(next) }
  machine
}

// Wheels of ten teeth mesh when they're 440 apart.
const ring = [wheel(1000, 1000), wheel(1440, 1000), wheel(1440, 1440), wheel(1000, 1440)]

test "a wheel that's neither meshed nor clear is refused" {
  expect built([wheel(1000, 1000), wheel(each(1000, 1439, 1445, 1551), 1000)]) fails Refusal.overlap
}

test "three gears in a ring would jam" {
  expect built([wheel(1000, 1000), wheel(1440, 1000), wheel(1220, 1383)]) fails Refusal.odd_loop
}

test "four gears in a square take turns in their direction" {
  machine = built(ring)
  expect machine.gears.map(gear => gear.spin == :clockwise) == [true, false, true, false]
  expect machine.neighbors(0) == [1, 3]
}

test "an even ring is still refused if its last teeth would collide" {
  leaning = [
    wheel(1000, 1000, 20), wheel(1880, 1000, 20), wheel(1915, 1880, 20), wheel(1035, 1880, 20),
  ]
  expect built(leaning) fails Refusal.clashing_teeth
}

test "a gear between two trains brings the second into step, and leaves the first alone" {
  apart = built([wheel(1000, 1000), wheel(2192, 1312), wheel(1752, 1312)])
  expect apart.gears[0].train != apart.gears[1].train
  linked = apart.plus_wheel(wheel(1440, 1000))
  expect linked.gears.map(gear => gear.spin == :clockwise) == [true, false, true, false]
  expect linked.gears.all(gear => gear.train == 3)
  expect linked.gears[0].phase == 0
}

test "taking a gear out splits a line, but not a ring" {
  line = built(ring).without(3)
  expect line.gears.map(gear => gear.train) == [2, 2, 2]
  expect line.without(1).gears.map(gear => gear.train) == [0, 1]
}

test "a point finds the gear that it's deepest in" {
  machine = built(ring)
  expect machine.gear_at(Point { x: 1230.0, y: 1000.0 }) == 1
  expect machine.gear_at(Point { x: 1220.0, y: 1220.0 }) is none
}

// Two meshed pairs, one above the other. The left gear of each is clockwise.
const pairs = [wheel(1000, 1000), wheel(1440, 1000), wheel(1000, 3000), wheel(1440, 3000)]

fn clockwise(machine: Machine) -> List<Bool> { machine.gears.map(gear => gear.spin == :clockwise) }

test "a belt makes two trains one, and reverses the far one if it has to" {
  (from, is_crossed, is_reversed) =
    each((0, false, false), (0, true, true), (1, false, true), (1, true, false))
  machine = built(pairs).plus_belt(Belt { from: pairs[from], to: pairs[2], is_crossed })
  expect clockwise(machine) == [true, false, not is_reversed, is_reversed]
  expect machine.gears.all(gear => gear.train == 3)
}

test "a belt is refused if it's loose, on meshed gears or doubled, or would jam" {
  machine = built(pairs).plus_belt(Belt { from: pairs[0], to: pairs[2] })
  for (from, to, reason) in [
    (pairs[0], pairs[0], BeltRefusal.loose),
    (pairs[0], wheel(5000, 5000), BeltRefusal.loose),
    (wheel(1000, 1000, 12), pairs[3], BeltRefusal.loose),
    (pairs[0], pairs[1], BeltRefusal.meshed),
    (pairs[2], pairs[0], BeltRefusal.doubled),
    (pairs[1], pairs[2], BeltRefusal.jam),
  ] {
    expect refusal_of(machine, Belt { from, to }) == reason
  }

  expect refusal_of(machine, Belt { from: pairs[1], to: pairs[2], is_crossed: true }) is none
}

fn refusal_of(machine: Machine, belt: Belt) -> BeltRefusal? {
  _ = machine.plus_belt(belt) catch refusal { return refusal }
  none
}

test "a gear takes its own belts with it, and a train splits when its last belt goes" {
  (left, right) = (Belt { from: pairs[0], to: pairs[2] }, Belt { from: pairs[3], to: pairs[1] })
  machine = built(pairs).plus_belt(left).plus_belt(right)
  expect machine.without(each(0, 2)).belts == [right]
  expect machine.without(0).gears.all(gear => gear.train == 2)
  expect machine.without_belt(left).gears == machine.gears
  expect machine.without_belt(left).without_belt(right) == built(pairs)
}

test "a gear that joins a belted train to another reverses both ends of the belt" {
  belt = Belt { from: pairs[0], to: pairs[2] }
  apart = built([wheel(2192, 1312), wheel(1752, 1312), pairs[0], pairs[2]]).plus_belt(belt)
  expect clockwise(apart) == [true, false, true, true]
  linked = apart.plus_wheel(pairs[1])
  expect clockwise(linked) == [true, false, false, false, true] and linked.belts == [belt]
}

test "a gear between two that are only belted brings their teeth into step, unless it would jam" {
  (left, middle, right) = (wheel(1000, 1000), wheel(1440, 1000), wheel(1880, 1000))
  apart = Machine.of([Gear { wheel: left }, Gear { wheel: right, phase: each(0, 250, 500) }])
  closed = apart.plus_belt(Belt { from: left, to: right }).plus_wheel(middle)
  expect clockwise(closed) == [true, true, false]
  expect closed.gears[..2].all(gear => teeth_fit(gear, closed.gears[2]))
  crossed = apart.plus_belt(Belt { from: left, to: right, is_crossed: true })
  expect crossed.plus_wheel(middle) fails Refusal.odd_loop
}
