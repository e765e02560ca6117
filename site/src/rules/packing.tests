import ./doodles { circle, curve, lines }

fn drawn(trails: [List<Point>]) -> Packed {
  var packed = Packed { machine: Machine() }
  for trail in trails { packed = pack(packed.machine, trail) }
  packed
}

fn train_count(machine: Machine) -> Int { Set.of(machine.gears.map(gear => gear.train)).size }

const across = lines([(1000, 3000), (11000, 3000)])

test "a straight line fills from end to end with large gears that all mesh" {
  machine = drawn([across]).machine
  wheels = machine.gears.map(gear => gear.wheel)
  expect train_count(machine) == 1
  expect wheels.all(wheel => wheel.y == 3000)
  expect wheels[..wheels.size - 1].all(wheel => wheel.teeth >= 16)
  expect machine.gear_at(sheet.point(F64(each(10..=108)) * 100.0, 3000.0)) is not none
}

test "gears shrink as a spiral tightens" {
  spiral =
    curve(along => sheet.point(6000.0, 3600.0) + sheet.polar(3000.0 - 2600.0 * along, 12.0 * along))
  teeth = drawn([spiral]).machine.gears.map(gear => gear.wheel.teeth)
  expect teeth[..5].all(count => count >= 16)
  expect teeth[teeth.size - 4..].all(count => count == 8)
}

test "a line that starts on a gear, or near one, meshes with it" {
  before = drawn([across]).machine
  after = pack(before, lines([(each(40..60) * 100, each(3000, 3500)), (5000, 6500)])).machine
  expect after.gears.size >= before.gears.size + 3 and train_count(after) == 1
}

test "a dot is one gear, and a line off the sheet is none" {
  expect drawn([lines([(3000, 3000)])]).machine.gears.size == 1
  expect drawn([lines([(-500, 100), (13000, 100)]), []]).machine.gears.is_empty()
}

test "tracing a line again adds nothing" {
  expect drawn([across, across]).machine == drawn([across]).machine
}
