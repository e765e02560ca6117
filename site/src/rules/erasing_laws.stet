// The rules of erasing, and of where that leaves the cord. None of this is built. `driving` works
// out directions for itself, so that a slip in invention.stet can't bend the laws.
import ./gear { Gear }
import ./invention { Invention }
import ./laws { a_train_is_the_gears_that_meshes_and_belts_join }
import ./linkage { Chain, are_joined, is_chain, leads }
import ./machine { Machine }
import ./motion { Motion }
import ./terms { is_part_of, is_unmoved }
import ./wheel { Wheel }

part lemmas/erasing_laws

// 1 if the motor turns this gear clockwise, -1 if counterclockwise, and 0 if it stands still.
spec fn driving(invention: Invention, wheel: Wheel) -> Int {
  gear = invention.machine.gears.first_where(each => each.wheel == wheel) else return 0
  spec wired = invention.machine.gears[invention.driver]
  if gear.train != wired.train { 0 } else if gear.spin == wired.spin { 1 } else { -1 }
}

// No still gear has started, if any gear of the cord's train is left.
pub spec fn starts_nothing(before: Invention, after: Invention) -> Bool {
  spec left = after.machine.gears
  if (any gear in left { driving(before, gear.wheel) != 0 }) {
    every gear in left {
      driving(before, gear.wheel) != 0 or driving(after, gear.wheel) == 0
    }
  }
}

// Each gear is still or turns as it did, if any is left that turned the same way as the cord's.
pub spec fn reverses_nothing(before: Invention, after: Invention) -> Bool {
  spec left = after.machine.gears
  if (any gear in left { driving(before, gear.wheel) == 1 }) {
    every gear in left {
      driving(after, gear.wheel) == 0 or driving(after, gear.wheel) == driving(before, gear.wheel)
    }
  }
}

pub proof fn erasing_starts_and_reverses_nothing(before: Invention, left: Machine) {
  require is_part_of(left, before.machine)

  spec after = before.rebuilt(left)
  claim starts_nothing(before, after)
  claim reverses_nothing(before, after)

  if not left.gears.is_empty() {
    spec wired = driving(before, left.gears[after.driver].wheel)
    prove every gear in left.gears {
      driving(before, gear.wheel) == 0 or wired == 1 or wired == driving(before, gear.wheel)
    } by {
      if driving(before, gear.wheel) != 0 { the_cord_goes_to_the_best_piece(before, left, gear) }
    }

    prove every gear in left.gears {
      driving(after, gear.wheel) == 0
        or driving(before, gear.wheel) == wired * driving(after, gear.wheel)
    } by {
      a_piece_turns_with_its_wired_gear(before, after, gear)
    }
  }
}

// Take any `rival` that's left of the cord's train. The gear that has the cord now was in that
// train too, and turned the same way as the cord's if the rival did.
pub proof fn the_cord_goes_to_the_best_piece(before: Invention, left: Machine, rival: Gear) {
  require left.gears.has(rival), driving(before, rival.wheel) != 0

  spec wired = left.gears[before.rebuilt(left).driver]
  spec turned_alike = driving(before, wired.wheel) == driving(before, rival.wheel)
  claim turned_alike or driving(before, wired.wheel) == 1

  // If the cord had to move, it passed over no larger piece that would have done as well.
  claim if turned_alike
      and (every gear in left.gears { gear.wheel != before.driven_gear()?.wheel }) {
    train_size(left, wired) >= train_size(left, rival)
  }
}

spec fn train_size(machine: Machine, gear: Gear) -> Int {
  machine.gears.count(other => other.train == gear.train)
}

// Every gear that's left is at the angle that it had, even if its train has been cut in two.
pub proof fn erasing_jolts_no_gear(
  before: Machine,
  after: Machine,
  motion: Motion,
  i: Size,
  was: Size,
) {
  require is_part_of(after, before)
  require i < after.gears.size,
    was < before.gears.size,
    after.gears[i].wheel == before.gears[was].wheel
  claim if motion.carried(before, after) returns carried {
    carried.turned(after.gears[i]) == motion.turned(before.gears[was])
  }

  // Gears that are still one train were one before, so they had travelled alike.
  erasing_joins_no_trains(before, after, i)

  // No two gears have the same wheel.
  prove every gear in after.gears {
    every former in before.gears {
      if former.wheel == gear.wheel { is_unmoved(former, gear) }
    }
  }
}
