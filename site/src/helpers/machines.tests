// The drawings that many tests start from, whether on the page or straight through the packer.
import ../rules/belt { Belt }
import ../rules/doodles { lines }
import ../rules/machine { Machine }
import ../rules/packing { pack }

// This gets ten gears, and the first is at its start.
pub const long_line = [(1500, 1500), (10500, 1500)]

// This gets four, and the third is at (4072, 5000).
pub const short_line = [(2000, 5000), (5000, 5000)]

// Gears 0 to 9 are the long line's, and 10 to 13 the short one's.
pub fn two_trains() -> Machine {
  upper = pack(Machine(), lines(long_line)).machine
  pack(upper, lines(short_line)).machine
}

// Four meshed pairs. One belt joins the first two pairs, in each way that it can, and another joins
// the last two.
pub fn belted_pairs() -> Machine {
  var machine = Machine()
  for place in [(2000, 2000), (7000, 3000), (3000, 6000), (9000, 5000)] {
    machine = pack(machine, lines([place, (place.0 + 1100, place.1)])).machine
  }

  wheels = machine.gears.map(gear => gear.wheel)
  expect wheels.size == 8
  (from, to) = each((0, 3), (3, 0))
  machine
    .plus_belt(Belt { from: wheels[from], to: wheels[to], is_crossed: each(false, true) })
    .plus_belt(Belt { from: wheels[7], to: wheels[4] })
}
