// The brief's rules in its own terms. Each is proved of every Machine, and none of this is built.
// The laws measure for themselves, in plain numbers, so that a slip in wheel.stet can't bend them.
import ./belt { Belt }
import ./linkage { Chain, are_joined, are_linked, is_chain, leads }
import ./machine { Machine }
import ./motion { Motion, have_same_leads }
import ./terms { meshes_twice_with_a_train }
import ./wheel { Wheel, are_meshed }

part lemmas/laws

// The square of the distance between two axles.
pub spec fn span_squared(a: Wheel, b: Wheel) -> Int {
  (a.x - b.x) * (a.x - b.x) + (a.y - b.y) * (a.y - b.y)
}

// What that is when there's `room` between the pitch circles. A tooth adds 22 to a radius.
pub spec fn span_squared_with(room: Int, a: Wheel, b: Wheel) -> Int {
  (22 * (a.teeth + b.teeth) + room) * (22 * (a.teeth + b.teeth) + room)
}

// Teeth reach 36 beyond the pitch circle, so only gears that are this near can touch.
pub spec fn can_touch(a: Wheel, b: Wheel) -> Bool {
  span_squared(a, b) <= span_squared_with(2 * 36, a, b)
}

// Wheels mesh just when their pitch circles touch, or miss by no more than 4.
pub proof fn a_mesh_is_pitch_circles_that_touch(a: Wheel, b: Wheel) {
  claim are_meshed(a, b)
    == (span_squared_with(0, a, b) <= span_squared(a, b) <= span_squared_with(4, a, b))
}

// `earlier` and `later` are any two moments of one machine, whatever the motor or a hand has done.
// In between, a gear makes `ticks / (1000 × teeth)` turns, so equal and opposite ticks are turns in
// the inverse ratio of the tooth counts, with no rounding.
pub proof fn meshed_gears_turn_oppositely_at_the_ratio_of_their_teeth(
  machine: Machine,
  i: Size,
  j: Size,
  earlier: Motion,
  later: Motion,
) {
  require i < machine.gears.size, j < machine.gears.size, have_same_leads(earlier, later)

  spec a = machine.gears[i]
  spec b = machine.gears[j]
  spec a_moved = later.turned(a) - earlier.turned(a)
  spec b_moved = later.turned(b) - earlier.turned(b)
  claim if are_meshed(a.wheel, b.wheel) { a_moved == -b_moved }
  claim a.ticks_per_turn() * b.wheel.teeth == b.ticks_per_turn() * a.wheel.teeth
  claim (a_moved == 0) == (later.train_travel(a) == earlier.train_travel(a))
}

// As with a mesh, equal numbers of ticks are turns in the inverse ratio of the tooth counts.
pub proof fn belted_gears_turn_at_the_ratio_of_their_teeth(
  machine: Machine,
  belt: Belt,
  i: Size,
  j: Size,
  earlier: Motion,
  later: Motion,
) {
  require i < machine.gears.size, j < machine.gears.size, have_same_leads(earlier, later)
  require machine.belts.has(belt)
  require machine.gears[i].wheel == belt.from, machine.gears[j].wheel == belt.to

  spec a = machine.gears[i]
  spec b = machine.gears[j]
  spec a_moved = later.turned(a) - earlier.turned(a)
  spec b_moved = later.turned(b) - earlier.turned(b)
  claim a_moved == if belt.is_crossed { -b_moved } else { b_moved }
  claim a.ticks_per_turn() * b.wheel.teeth == b.ticks_per_turn() * a.wheel.teeth
}

pub proof fn every_belt_joins_two_gears_on_the_sheet(machine: Machine, belt: Belt) {
  require machine.belts.has(belt)
  claim any gear in machine.gears { gear.wheel == belt.from }
  claim any gear in machine.gears { gear.wheel == belt.to }

  // They're two, and have paper between their teeth.
  claim span_squared(belt.from, belt.to) >= span_squared_with(2 * 36 + 40, belt.from, belt.to)
  claim machine.belts.size <= 40
}

pub proof fn unmeshed_gears_never_overlap(machine: Machine, i: Size, j: Size) {
  require i < machine.gears.size, j < machine.gears.size, i != j

  spec a = machine.gears[i].wheel
  spec b = machine.gears[j].wheel
  spec reach = a.tip_radius() + b.tip_radius()
  claim are_meshed(a, b) or span_squared(a, b) > reach * reach

  // At least 40 of paper shows between their teeth.
  claim are_meshed(a, b) or span_squared(a, b) >= span_squared_with(2 * 36 + 40, a, b)
}

// Whatever the code calls a mesh, no gear is sunk into another, and none brushes against a gear
// that it doesn't drive.
pub proof fn gears_that_touch_drive_each_other(machine: Machine, i: Size, j: Size) {
  require i < machine.gears.size, j < machine.gears.size, i != j

  spec a = machine.gears[i]
  spec b = machine.gears[j]
  claim span_squared(a.wheel, b.wheel) >= span_squared_with(0, a.wheel, b.wheel)
  claim if can_touch(a.wheel, b.wheel) {
    span_squared(a.wheel, b.wheel) <= span_squared_with(4, a.wheel, b.wheel)
      and a.train == b.train
      and a.spin != b.spin
  }
}

// Only an overlap or a loop gets a wheel refused, so a line can always go on, branch, or link
// trains.
pub proof fn a_wheel_that_closes_no_loop_is_accepted(machine: Machine, wheel: Wheel) {
  require every gear in machine.gears {
    span_squared(gear.wheel, wheel) >= span_squared_with(2 * 36 + 40, gear.wheel, wheel)
      or are_meshed(gear.wheel, wheel)
  }

  require every later in 0..machine.gears.size {
    every earlier in 0..later {
      not meshes_twice_with_a_train(wheel, machine.gears[earlier], machine.gears[later])
    }
  }

  claim machine.plus_wheel(wheel) succeeds
}

// So a gear is in the driven train just when meshes and belts lead to it from the driven gear.
pub proof fn a_train_is_the_gears_that_meshes_and_belts_join(machine: Machine, i: Size, j: Size) {
  require i < machine.gears.size, j < machine.gears.size
  claim (machine.gears[i].train == machine.gears[j].train)
    == are_linked(machine.gears, machine.belts, i, j)

  prove every chain: Chain {
    if leads(machine.gears, machine.belts, chain, i, j) {
      machine.gears[i].train == machine.gears[j].train
    }
  } by {
    follow_chain(machine, chain.path, chain.path.size - 1)
  }
}

// So a loop's teeth are held against a new gear only if meshes alone lead round it.
pub proof fn a_cluster_is_joined_by_meshes_alone(machine: Machine, i: Size, j: Size) {
  require i < machine.gears.size, j < machine.gears.size
  require machine.gears[i].cluster == machine.gears[j].cluster
  claim are_linked(machine.gears, [], i, j)
}

spec fn is_reversal(machine: Machine, a: Wheel, b: Wheel) -> Bool {
  are_meshed(a, b) or any belt in machine.belts { belt.joins(a, b) and belt.is_crossed }
}

// How many of a path's first `steps` steps are by a mesh or a crossed belt.
spec fn reversals(machine: Machine, path: [Int], steps: Int) -> Int {
  require is_chain(machine.gears, machine.belts, path), 0 <= steps < path.size

  if steps == 0 { return 0 }
  (a, b) = (machine.gears[path[steps - 1]].wheel, machine.gears[path[steps]].wheel)
  reversals(machine, path, steps - 1) + if is_reversal(machine, a, b) { 1 } else { 0 }
}

// A chain that comes back to its first gear has passed an even number of meshes and crossed belts.
pub proof fn every_loop_is_even(machine: Machine, path: [Int]) {
  require is_chain(machine.gears, machine.belts, path),
    path.size > 0,
    path[0] == path[path.size - 1]
  claim reversals(machine, path, path.size - 1) % 2 == 0

  follow_chain(machine, path, path.size - 1)
}
