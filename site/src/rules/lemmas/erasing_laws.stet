// Erasing joins no trains, which the laws of erasing rest on.
part of erasing_laws

proof fn a_piece_turns_with_its_wired_gear(before: Invention, after: Invention, gear: Gear) {
  require is_part_of(after.machine, before.machine), after.machine.gears.has(gear)

  spec wired = driving(before, after.machine.gears[after.driver].wheel)
  claim driving(after, gear.wheel) == 0
    or driving(before, gear.wheel) == wired * driving(after, gear.wheel)

  erasing_joins_no_trains(before.machine, after.machine, after.driver)
}

proof fn erasing_joins_no_trains(before: Machine, after: Machine, i: Size) {
  require is_part_of(after, before), i < after.gears.size
  claim every gear in after.gears {
    if gear.train == after.gears[i].train {
      were_one_train(before, after.gears[i].wheel, gear.wheel)
    }
  }

  prove every j in 0..after.gears.size {
    every chain: Chain {
      if leads(after.gears, after.belts, chain, i, j) {
        were_one_train(before, after.gears[i].wheel, after.gears[j].wheel)
      }
    }
  } by {
    follow_old_chain(before, after, chain.path, chain.path.size - 1)
  }

  prove every j in 0..after.gears.size {
    if after.gears[i].train == after.gears[j].train {
      were_one_train(before, after.gears[i].wheel, after.gears[j].wheel)
    }
  } by {
    // Gears of one train have such a chain.
    a_train_is_the_gears_that_meshes_and_belts_join(after, i, j)
  }
}

spec fn were_one_train(before: Machine, a: Wheel, b: Wheel) -> Bool {
  every first in before.gears {
    every second in before.gears {
      if first.wheel == a and second.wheel == b { first.train == second.train }
    }
  }
}

proof fn follow_old_chain(before: Machine, after: Machine, path: [Int], step: Int) {
  require is_part_of(after, before), is_chain(after.gears, after.belts, path), 0 <= step < path.size
  claim were_one_train(before, after.gears[path[0]].wheel, after.gears[path[step]].wheel)

  if step > 0 {
    follow_old_chain(before, after, path, step - 1)
    spec a = after.gears[path[step - 1]].wheel
    spec b = after.gears[path[step]].wheel
    prove are_joined(after.belts, a, b)
    joined_wheels_are_one_train(before, a, b)
  }
}

proof fn joined_wheels_are_one_train(machine: Machine, a: Wheel, b: Wheel) {
  require are_joined(machine.belts, a, b)
  claim were_one_train(machine, a, b)
}
