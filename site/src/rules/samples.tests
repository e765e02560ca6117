import ./wheel { Wheel }

test "every gear of a sample is driven" {
  gears = each(Sample.snail, Sample.locomotive, Sample.heart).machine().gears
  expect gears.size > 20 and gears.all(gear => gear.train == gears[0].train)
}

test "a sample is known by its gears, in any order, and not with one more, one fewer or one shrunk" {
  whole = each(Sample.snail, Sample.locomotive, Sample.heart).machine()
  expect is_sample(whole)

  // Putting the first gear back makes it the newest, and times its train afresh.
  first = whole.gears[0].wheel
  rest = whole.without(0)
  expect is_sample(rest.plus_wheel(first))
  expect not is_sample(rest)
  expect not is_sample(rest.plus_wheel(Wheel { ..first, teeth: 8 }))
  expect not is_sample(whole.plus_wheel(Wheel { x: 300, y: 300, teeth: 8 }))
}

test "a blank sheet is a sample, and a single gear isn't" (wheel: Wheel) {
  expect is_sample(Machine()) and not is_sample(Machine().plus_wheel(wheel))
}
