test "every gear of a sample is driven" {
  gears = each(Sample.snail, Sample.locomotive, Sample.heart).machine().gears
  expect gears.size > 20 and gears.all(gear => gear.train == gears[0].train)
}
