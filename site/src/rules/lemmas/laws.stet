// What holds along a chain of meshes and belts, which the laws of trains and loops rest on.
part of laws

// Along a chain, the train stays the same and each mesh or crossed belt reverses the spin.
proof fn follow_chain(machine: Machine, path: [Int], step: Int) {
  require is_chain(machine.gears, machine.belts, path), 0 <= step < path.size
  claim machine.gears[path[step]].train == machine.gears[path[0]].train
  claim (machine.gears[path[step]].spin == machine.gears[path[0]].spin)
    == (reversals(machine, path, step) % 2 == 0)

  if step > 0 {
    follow_chain(machine, path, step - 1)
    follow_step(machine, path[step - 1], path[step])
  }
}

proof fn follow_step(machine: Machine, i: Int, j: Int) {
  require 0 <= i < machine.gears.size, 0 <= j < machine.gears.size
  require are_joined(machine.belts, machine.gears[i].wheel, machine.gears[j].wheel)

  spec a = machine.gears[i]
  spec b = machine.gears[j]
  claim a.train == b.train
  claim (a.spin != b.spin) == is_reversal(machine, a.wheel, b.wheel)
}
