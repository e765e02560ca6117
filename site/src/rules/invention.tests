import ../helpers/machines { two_trains }
import ./belt { Belt }
import ./cords
import ./doodles { lines }
import ./packing { pack }

test "the cord stays on its gear as another is erased, and goes to the larger piece if its own is" {
  machine = pack(Machine(), lines([(1000, 3000), (11000, 3000)])).machine
  invention = Invention(machine, each(0, 1, 5), driver: 2)
  expect invention.rebuilt(machine.without(0)).driver == 1
  expect invention.rebuilt(machine.without(2)).driver >= 2
}

test "hiding the cord again keeps it on any gear of any train, and lays every cord afresh" (
  seed: u16,
  next_seed: u16,
) {
  long = pack(Machine(), lines([(1500, 1500), (6000, 1500)])).machine
  machine = pack(long, lines([(2000, 5000), (3000, 5000)])).machine
  for driver in 0..machine.gears.size {
    before = Invention(machine, seed, driver: driver)
    for after in [before.hidden_again(next_seed), before.hidden_again(seed)] {
      expect after.machine == machine and after.driver == driver
      for i, cord in cords.lay(after) { expect cord.route != cords.lay(before)[i].route }
    }
  }
}

fn wired_to(driver: Size, seed: u16) -> Invention { Invention(two_trains(), seed, driver: driver) }

// Which way each gear that's left turns, once those with these numbers have been erased.
fn after_erasing(invention: Invention, doomed: [Size]) -> Text {
  var left = copy invention.machine
  for index in reverse doomed { left = left.without(index) }
  wired = invention.rebuilt(left).driven_gear() else return ""
  left.gears
    .map(gear => if gear.train != wired.train {
      "0"
    } else if gear.spin == wired.spin {
      "+"
    } else {
      "-"
    })
    .join("")
}

test "the cord goes to the largest piece that needn't reverse, or else the largest that's left" (
  seed: u16,
) {
  expect after_erasing(wired_to(0, seed), [0]) == "-+-+-+-+-" + "0000"
  expect after_erasing(wired_to(2, seed), [2]) == "00-+-+-+-" + "0000"
  expect after_erasing(wired_to(7, seed), [7]) == "-+-+-+-00" + "0000"
  expect after_erasing(wired_to(10, seed), [10]) == "0000000000" + "-+-"

  // Of the lower line, only a gear that turned against the cord's is left.
  expect after_erasing(wired_to(10, seed), [10, 11, 12]) == "0000000000" + "+"

  // The whole of the lower line goes, and the upper one is cut.
  expect after_erasing(wired_to(10, seed), [2, 10, 11, 12, 13]) is "00+-+-+-+" | "00-+-+-+-"
}

test "a lone gear that needn't reverse gets the cord before a belted pair that would" (seed: u16) {
  apart = two_trains()
  machine = apart.plus_belt(Belt { from: apart.gears[1].wheel, to: apart.gears[11].wheel })
  invention = Invention(machine, seed, driver: 0)

  // The pair is gears 1 and 11, which turn counterclockwise. So does gear 9, and gear 8 doesn't.
  expect after_erasing(invention, [0, 2, 3, 4, 5, 6, 7, 9, 10, 12, 13]) == "0+0"
  expect after_erasing(invention, [0, 2, 3, 4, 5, 6, 7, 8, 10, 12, 13]) == "+0+"
}
