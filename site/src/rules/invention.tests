import ./doodles { lines }
import ./packing { pack }

test "the cord follows its gear, and moves to the largest train if that's erased" {
  machine = pack(Machine(), lines([(1000, 3000), (11000, 3000)])).machine
  invention = Invention(machine, each(0, 1, 5), driver: 2)
  expect invention.rebuilt(machine.without(0)).driver == 1
  expect invention.rebuilt(machine.without(2)).driver >= 2
}
