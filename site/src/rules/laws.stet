// The brief's rules in its own terms. Each is proved of every Machine, and none of this is built.
// The laws measure for themselves, in plain numbers, so that a slip in wheel.stet can't bend them.
import ./belt { Belt }
import ./gear { Gear }
import ./invention { Invention }
import ./linkage { Chain, are_joined, are_linked, is_chain, leads }
import ./machine { Machine }
import ./motion { Motion, have_same_leads }
import ./terms { is_part_of, is_unmoved, meshes_twice_with_a_train }
import ./wheel { Wheel, are_meshed }

// The square of the distance between two axles.
pub spec fn span_squared(a: Wheel, b: Wheel) -> Int {
  (a.x - b.x) * (a.x - b.x) + (a.y - b.y) * (a.y - b.y)
}

// What that is when there's `room` between the pitch circles. A tooth adds 22 to a radius.
pub spec fn span_squared_with(room: Int, a: Wheel, b: Wheel) -> Int {
  (22 * (a.teeth + b.teeth) + room) * (22 * (a.teeth + b.teeth) + room)
}

// Teeth reach 36 beyond the pitch circle, so only gears that are this near can touch.
pub spec fn can_touch(a: Wheel, b: Wheel) -> Bool {
  span_squared(a, b) <= span_squared_with(2 * 36, a, b)
}

// Wheels mesh just when their pitch circles touch, or miss by no more than 4.
pub proof fn a_mesh_is_pitch_circles_that_touch(a: Wheel, b: Wheel) {
  claim are_meshed(a, b)
    == (span_squared_with(0, a, b) <= span_squared(a, b) <= span_squared_with(4, a, b))
}

// `earlier` and `later` are any two moments of one machine, whatever the motor or a hand has done.
// In between, a gear makes `ticks / (1000 × teeth)` turns, so equal and opposite ticks are turns in
// the inverse ratio of the tooth counts, with no rounding.
pub proof fn meshed_gears_turn_oppositely_at_the_ratio_of_their_teeth(
  machine: Machine,
  i: Size,
  j: Size,
  earlier: Motion,
  later: Motion,
) {
  require i < machine.gears.size, j < machine.gears.size, have_same_leads(earlier, later)

  spec a = machine.gears[i]
  spec b = machine.gears[j]
  spec a_moved = later.turned(a) - earlier.turned(a)
  spec b_moved = later.turned(b) - earlier.turned(b)
  claim if are_meshed(a.wheel, b.wheel) { a_moved == -b_moved }
  claim a.ticks_per_turn() * b.wheel.teeth == b.ticks_per_turn() * a.wheel.teeth
  claim (a_moved == 0) == (later.train_travel(a) == earlier.train_travel(a))
}

// As with a mesh, equal numbers of ticks are turns in the inverse ratio of the tooth counts.
pub proof fn belted_gears_turn_at_the_ratio_of_their_teeth(
  machine: Machine,
  belt: Belt,
  i: Size,
  j: Size,
  earlier: Motion,
  later: Motion,
) {
  require i < machine.gears.size, j < machine.gears.size, have_same_leads(earlier, later)
  require machine.belts.has(belt)
  require machine.gears[i].wheel == belt.from, machine.gears[j].wheel == belt.to

  spec a = machine.gears[i]
  spec b = machine.gears[j]
  spec a_moved = later.turned(a) - earlier.turned(a)
  spec b_moved = later.turned(b) - earlier.turned(b)
  claim a_moved == if belt.is_crossed { -b_moved } else { b_moved }
  claim a.ticks_per_turn() * b.wheel.teeth == b.ticks_per_turn() * a.wheel.teeth
}

pub proof fn every_belt_joins_two_gears_on_the_sheet(machine: Machine, belt: Belt) {
  require machine.belts.has(belt)
  claim any gear in machine.gears { gear.wheel == belt.from }
  claim any gear in machine.gears { gear.wheel == belt.to }

  // They're two, and have paper between their teeth.
  claim span_squared(belt.from, belt.to) >= span_squared_with(2 * 36 + 40, belt.from, belt.to)
  claim machine.belts.size <= 40
}

pub proof fn unmeshed_gears_never_overlap(machine: Machine, i: Size, j: Size) {
  require i < machine.gears.size, j < machine.gears.size, i != j

  spec a = machine.gears[i].wheel
  spec b = machine.gears[j].wheel
  spec reach = a.tip_radius() + b.tip_radius()
  claim are_meshed(a, b) or span_squared(a, b) > reach * reach

  // At least 40 of paper shows between their teeth.
  claim are_meshed(a, b) or span_squared(a, b) >= span_squared_with(2 * 36 + 40, a, b)
}

// Whatever the code calls a mesh, no gear is sunk into another, and none brushes against a gear
// that it doesn't drive.
pub proof fn gears_that_touch_drive_each_other(machine: Machine, i: Size, j: Size) {
  require i < machine.gears.size, j < machine.gears.size, i != j

  spec a = machine.gears[i]
  spec b = machine.gears[j]
  claim span_squared(a.wheel, b.wheel) >= span_squared_with(0, a.wheel, b.wheel)
  claim if can_touch(a.wheel, b.wheel) {
    span_squared(a.wheel, b.wheel) <= span_squared_with(4, a.wheel, b.wheel)
      and a.train == b.train
      and a.spin != b.spin
  }
}

// Only an overlap or a loop gets a wheel refused, so a line can always go on, branch, or link
// trains.
pub proof fn a_wheel_that_closes_no_loop_is_accepted(machine: Machine, wheel: Wheel) {
  require every gear in machine.gears {
    span_squared(gear.wheel, wheel) >= span_squared_with(2 * 36 + 40, gear.wheel, wheel)
      or are_meshed(gear.wheel, wheel)
  }

  require every later in 0..machine.gears.size {
    every earlier in 0..later {
      not meshes_twice_with_a_train(wheel, machine.gears[earlier], machine.gears[later])
    }
  }

  claim machine.plus_wheel(wheel) succeeds
}

// So a gear is in the driven train just when meshes and belts lead to it from the driven gear.
pub proof fn a_train_is_the_gears_that_meshes_and_belts_join(machine: Machine, i: Size, j: Size) {
  require i < machine.gears.size, j < machine.gears.size
  claim (machine.gears[i].train == machine.gears[j].train)
    == are_linked(machine.gears, machine.belts, i, j)

  prove every chain: Chain {
    if leads(machine.gears, machine.belts, chain, i, j) {
      machine.gears[i].train == machine.gears[j].train
    }
  } by {
    follow_chain(machine, chain.path, chain.path.size - 1)
  }
}

// So a loop's teeth are held against a new gear only if meshes alone lead round it.
pub proof fn a_cluster_is_joined_by_meshes_alone(machine: Machine, i: Size, j: Size) {
  require i < machine.gears.size, j < machine.gears.size
  require machine.gears[i].cluster == machine.gears[j].cluster
  claim are_linked(machine.gears, [], i, j)
}

spec fn is_reversal(machine: Machine, a: Wheel, b: Wheel) -> Bool {
  are_meshed(a, b) or any belt in machine.belts { belt.joins(a, b) and belt.is_crossed }
}

// How many of a path's first `steps` steps are by a mesh or a crossed belt.
spec fn reversals(machine: Machine, path: [Int], steps: Int) -> Int {
  require is_chain(machine.gears, machine.belts, path), 0 <= steps < path.size

  if steps == 0 { return 0 }
  (a, b) = (machine.gears[path[steps - 1]].wheel, machine.gears[path[steps]].wheel)
  reversals(machine, path, steps - 1) + if is_reversal(machine, a, b) { 1 } else { 0 }
}

// A chain that comes back to its first gear has passed an even number of meshes and crossed belts.
pub proof fn every_loop_is_even(machine: Machine, path: [Int]) {
  require is_chain(machine.gears, machine.belts, path),
    path.size > 0,
    path[0] == path[path.size - 1]
  claim reversals(machine, path, path.size - 1) % 2 == 0

  follow_chain(machine, path, path.size - 1)
}

// Along a chain, the train stays the same and each mesh or crossed belt reverses the spin.
proof fn follow_chain(machine: Machine, path: [Int], step: Int) {
  require is_chain(machine.gears, machine.belts, path), 0 <= step < path.size
  claim machine.gears[path[step]].train == machine.gears[path[0]].train
  claim (machine.gears[path[step]].spin == machine.gears[path[0]].spin)
    == (reversals(machine, path, step) % 2 == 0)

  if step > 0 {
    follow_chain(machine, path, step - 1)
    follow_step(machine, path[step - 1], path[step])
  }
}

proof fn follow_step(machine: Machine, i: Int, j: Int) {
  require 0 <= i < machine.gears.size, 0 <= j < machine.gears.size
  require are_joined(machine.belts, machine.gears[i].wheel, machine.gears[j].wheel)

  spec a = machine.gears[i]
  spec b = machine.gears[j]
  claim a.train == b.train
  claim (a.spin != b.spin) == is_reversal(machine, a.wheel, b.wheel)
}

// Every gear that's left is at the angle that it had, even if its train has been cut in two.
pub proof fn erasing_jolts_no_gear(
  before: Machine,
  after: Machine,
  motion: Motion,
  i: Size,
  was: Size,
) {
  require is_part_of(after, before)
  require i < after.gears.size,
    was < before.gears.size,
    after.gears[i].wheel == before.gears[was].wheel
  claim if motion.carried(before, after) returns carried {
    carried.turned(after.gears[i]) == motion.turned(before.gears[was])
  }

  // Gears that are still one train were one before, so they had travelled alike.
  erasing_joins_no_trains(before, after, i)

  // No two gears have the same wheel.
  prove every gear in after.gears {
    every former in before.gears {
      if former.wheel == gear.wheel { is_unmoved(former, gear) }
    }
  }
}

// 1 if the motor turns this gear clockwise, -1 if counterclockwise, and 0 if it stands still.
spec fn driving(invention: Invention, wheel: Wheel) -> Int {
  gear = invention.machine.gears.first_where(each => each.wheel == wheel) else return 0
  spec wired = invention.machine.gears[invention.driver]
  if gear.train != wired.train { 0 } else if gear.spin == wired.spin { 1 } else { -1 }
}

// No still gear has started, if any gear of the cord's train is left.
pub spec fn starts_nothing(before: Invention, after: Invention) -> Bool {
  spec left = after.machine.gears
  if (any gear in left { driving(before, gear.wheel) != 0 }) {
    every gear in left {
      driving(before, gear.wheel) != 0 or driving(after, gear.wheel) == 0
    }
  }
}

// Each gear is still or turns as it did, if any is left that turned the same way as the cord's.
pub spec fn reverses_nothing(before: Invention, after: Invention) -> Bool {
  spec left = after.machine.gears
  if (any gear in left { driving(before, gear.wheel) == 1 }) {
    every gear in left {
      driving(after, gear.wheel) == 0 or driving(after, gear.wheel) == driving(before, gear.wheel)
    }
  }
}

pub proof fn erasing_starts_and_reverses_nothing(before: Invention, left: Machine) {
  require is_part_of(left, before.machine)

  spec after = before.rebuilt(left)
  claim starts_nothing(before, after)
  claim reverses_nothing(before, after)

  if not left.gears.is_empty() {
    spec wired = driving(before, left.gears[after.driver].wheel)
    prove every gear in left.gears {
      driving(before, gear.wheel) == 0 or wired == 1 or wired == driving(before, gear.wheel)
    } by {
      if driving(before, gear.wheel) != 0 { the_cord_goes_to_the_best_piece(before, left, gear) }
    }

    prove every gear in left.gears {
      driving(after, gear.wheel) == 0
        or driving(before, gear.wheel) == wired * driving(after, gear.wheel)
    } by {
      a_piece_turns_with_its_wired_gear(before, after, gear)
    }
  }
}

// Take any `rival` that's left of the cord's train. The gear that has the cord now was in that
// train too, and turned the same way as the cord's if the rival did.
pub proof fn the_cord_goes_to_the_best_piece(before: Invention, left: Machine, rival: Gear) {
  require left.gears.has(rival), driving(before, rival.wheel) != 0

  spec wired = left.gears[before.rebuilt(left).driver]
  spec turned_alike = driving(before, wired.wheel) == driving(before, rival.wheel)
  claim turned_alike or driving(before, wired.wheel) == 1

  // If the cord had to move, it passed over no larger piece that would have done as well.
  claim if turned_alike
      and (every gear in left.gears { gear.wheel != before.driven_gear()?.wheel }) {
    train_size(left, wired) >= train_size(left, rival)
  }
}

spec fn train_size(machine: Machine, gear: Gear) -> Int {
  machine.gears.count(other => other.train == gear.train)
}

proof fn a_piece_turns_with_its_wired_gear(before: Invention, after: Invention, gear: Gear) {
  require is_part_of(after.machine, before.machine), after.machine.gears.has(gear)

  spec wired = driving(before, after.machine.gears[after.driver].wheel)
  claim driving(after, gear.wheel) == 0
    or driving(before, gear.wheel) == wired * driving(after, gear.wheel)

  erasing_joins_no_trains(before.machine, after.machine, after.driver)
}

proof fn erasing_joins_no_trains(before: Machine, after: Machine, i: Size) {
  require is_part_of(after, before), i < after.gears.size
  claim every gear in after.gears {
    if gear.train == after.gears[i].train {
      were_one_train(before, after.gears[i].wheel, gear.wheel)
    }
  }

  prove every j in 0..after.gears.size {
    every chain: Chain {
      if leads(after.gears, after.belts, chain, i, j) {
        were_one_train(before, after.gears[i].wheel, after.gears[j].wheel)
      }
    }
  } by {
    follow_old_chain(before, after, chain.path, chain.path.size - 1)
  }

  prove every j in 0..after.gears.size {
    if after.gears[i].train == after.gears[j].train {
      were_one_train(before, after.gears[i].wheel, after.gears[j].wheel)
    }
  } by {
    // Gears of one train have such a chain.
    a_train_is_the_gears_that_meshes_and_belts_join(after, i, j)
  }
}

spec fn were_one_train(before: Machine, a: Wheel, b: Wheel) -> Bool {
  every first in before.gears {
    every second in before.gears {
      if first.wheel == a and second.wheel == b { first.train == second.train }
    }
  }
}

proof fn follow_old_chain(before: Machine, after: Machine, path: [Int], step: Int) {
  require is_part_of(after, before), is_chain(after.gears, after.belts, path), 0 <= step < path.size
  claim were_one_train(before, after.gears[path[0]].wheel, after.gears[path[step]].wheel)

  if step > 0 {
    follow_old_chain(before, after, path, step - 1)
    spec a = after.gears[path[step - 1]].wheel
    spec b = after.gears[path[step]].wheel
    prove are_joined(after.belts, a, b)
    joined_wheels_are_one_train(before, a, b)
  }
}

proof fn joined_wheels_are_one_train(machine: Machine, a: Wheel, b: Wheel) {
  require are_joined(machine.belts, a, b)
  claim were_one_train(machine, a, b)
}
