// What the proofs of `plus` and `plus_belt` need, and their callers don't. None of this is built.
part of machine

// The first of the oldest `count` gears that's in a train or a cluster, and meshes with the wheel.
spec fn first_contact(gears: [Gear], count: Int, group: Group, number: Size, wheel: Wheel) -> Int? {
  require 0 <= count <= gears.size
  claim if result is some(i) {
    0 <= i < count and group.number(gears[i]) == number and are_meshed(gears[i].wheel, wheel)
  } else {
    every i in 0..count {
      group.number(gears[i]) != number or not are_meshed(gears[i].wheel, wheel)
    }
  }

  if count == 0 { return none }
  if first_contact(gears, count - 1, group, number, wheel) is some(i) { return i }
  last = gears[count - 1]
  if group.number(last) == number and are_meshed(last.wheel, wheel) { count - 1 } else { none }
}

// What has become of `gear` once `added` has been fitted to the oldest `count` gears.
spec fn in_step(gear: Gear, gears: [Gear], count: Int, added: Gear) -> Gear {
  require 0 <= count <= gears.size

  in_train = first_contact(gears, count, :train, gear.train, added.wheel) else return gear
  in_cluster = first_contact(gears, count, :cluster, gear.cluster, added.wheel)
  fitted = if in_cluster is some(contact) { timed(gear, gears[contact], added) } else { gear }
  coupled(fitted, gears[in_train], added.spin.opposite(), added.train)
}

// Belts are no worse off if each train is kept together, and is reversed whole or not at all.
proof fn belts_stay_on(machine: Machine, after: [Gear]) {
  require keeps_wheels(machine.gears, after)
  require every i in machine.gears.size..after.size { not has_wheel(machine.gears, after[i].wheel) }
  require every i, a in machine.gears {
    every j, b in machine.gears {
      if a.train == b.train {
        after[i].train == after[j].train and (after[i].spin == after[j].spin) == (a.spin == b.spin)
      }
    }
  }

  claim are_well_placed(machine.belts, after)
  claim every belt in machine.belts { is_obeyed(belt, after) and is_in_one_train(belt, after) }
}
