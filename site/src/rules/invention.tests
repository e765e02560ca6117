import ./cords
import ./doodles { lines }
import ./packing { pack }

test "the cord follows its gear, and moves to the largest train if that's erased" {
  machine = pack(Machine(), lines([(1000, 3000), (11000, 3000)])).machine
  invention = Invention(machine, each(0, 1, 5), driver: 2)
  expect invention.rebuilt(machine.without(0)).driver == 1
  expect invention.rebuilt(machine.without(2)).driver >= 2
}

test "hiding the cord again keeps it on any gear of any train, and lays every cord afresh" (
  seed: u16,
  next_seed: u16,
) {
  long = pack(Machine(), lines([(1500, 1500), (6000, 1500)])).machine
  machine = pack(long, lines([(2000, 5000), (3000, 5000)])).machine
  for driver in 0..machine.gears.size {
    before = Invention(machine, seed, driver: driver)
    for after in [before.hidden_again(next_seed), before.hidden_again(seed)] {
      expect after.machine == machine and after.driver == driver
      for i, cord in cords.lay(after) { expect cord.route != cords.lay(before)[i].route }
    }
  }
}
