// The terms in which the claims about a Machine are stated. None of this is built.
import ./belt { Belt, most_belts }
import ./gear { Gear, mistiming, play, teeth_fit, ticks_per_tooth }
import ./machine { BeltRefusal, Machine, Refusal }
import ./wheel { Wheel, are_apart, are_meshed }

pub spec fn all_get_along(gears: [Gear]) -> Bool {
  every later in 0..gears.size {
    every earlier in 0..later { get_along(gears[earlier], gears[later]) }
  }
}

pub spec fn get_along(a: Gear, b: Gear) -> Bool {
  are_compatible(a, b)
    and (are_apart(a.wheel, b.wheel) or (a.train == b.train and a.cluster == b.cluster))
}

// Whether two gears can be in one machine just as they are.
pub spec fn are_compatible(a: Gear, b: Gear) -> Bool {
  are_apart(a.wheel, b.wheel)
    or (are_meshed(a.wheel, b.wheel) and a.spin != b.spin and teeth_fit(a, b))
}

pub spec fn all_compatible(gears: [Gear]) -> Bool {
  every later in 0..gears.size {
    every earlier in 0..later { are_compatible(gears[earlier], gears[later]) }
  }
}

pub spec fn clusters_are_within_trains(gears: [Gear]) -> Bool {
  every a in gears {
    every b in gears { a.cluster != b.cluster or a.train == b.train }
  }
}

pub spec fn has_wheel(gears: [Gear], wheel: Wheel) -> Bool {
  any gear in gears { gear.wheel == wheel }
}

// Whether these belts could all be on these gears, if it didn't matter which way any gear turned.
pub spec fn are_well_placed(belts: [Belt], gears: [Gear]) -> Bool {
  belts.size <= most_belts
    and (every belt in belts {
      has_wheel(gears, belt.from) and has_wheel(gears, belt.to) and are_apart(belt.from, belt.to)
    })
    and every later in 0..belts.size {
      every earlier in 0..later { not belts[earlier].joins(belts[later].from, belts[later].to) }
    }
}

pub spec fn is_obeyed(belt: Belt, gears: [Gear]) -> Bool {
  every a in gears {
    every b in gears {
      if a.wheel == belt.from and b.wheel == belt.to { (a.spin != b.spin) == belt.is_crossed }
    }
  }
}

pub spec fn is_in_one_train(belt: Belt, gears: [Gear]) -> Bool {
  every a in gears {
    every b in gears {
      if a.wheel == belt.from and b.wheel == belt.to { a.train == b.train }
    }
  }
}

// Whether a gear is as it was, but perhaps for the numbers of its train and cluster.
pub spec fn is_unmoved(before: Gear, after: Gear) -> Bool {
  after.wheel == before.wheel and after.spin == before.spin and after.phase == before.phase
}

// Whether these are the same gears, timed alike, whichever way they turn.
pub spec fn have_same_teeth(a: [Gear], b: [Gear]) -> Bool {
  a.size == b.size and every i, gear in b { a[i].wheel == gear.wheel and a[i].phase == gear.phase }
}

pub spec fn is_part_of(part: Machine, whole: Machine) -> Bool {
  (every belt in part.belts { whole.belts.has(belt) }) and every gear in part.gears {
    any former in whole.gears { is_unmoved(former, gear) }
  }
}

// Whether the reason for refusing a gear is true.
pub spec fn is_fair(refusal: Refusal, gears: [Gear], gear: Gear) -> Bool {
  match refusal {
    :overlap => any other in gears {
      not are_apart(other.wheel, gear.wheel) and not are_meshed(other.wheel, gear.wheel)
    }
    :odd_loop => any later in 0..gears.size {
      any earlier in 0..later {
        meshes_twice_with_a_train(gear.wheel, gears[earlier], gears[later])
          and gears[earlier].spin != gears[later].spin
      }
    }
    :clashing_teeth => any later in 0..gears.size {
      any earlier in 0..later {
        meshes_twice_with_a_train(gear.wheel, gears[earlier], gears[later])
          and gears[earlier].cluster == gears[later].cluster
          and would_clash(gear, gears[earlier], gears[later])
      }
    }
  }
}

// Whether a new wheel would mesh with both of these, and they're in one train already.
pub spec fn meshes_twice_with_a_train(wheel: Wheel, a: Gear, b: Gear) -> Bool {
  a.train == b.train and are_meshed(a.wheel, wheel) and are_meshed(b.wheel, wheel)
}

// Whether a gear's teeth would miss those of `second`, once they've been fitted to those of
// `first`.
pub spec fn would_clash(gear: Gear, first: Gear, second: Gear) -> Bool {
  if teeth_fit(first, gear) { return not teeth_fit(second, gear) }
  error = (mistiming(second, gear) - mistiming(first, gear)).floor_mod(ticks_per_tooth)
  play < error < ticks_per_tooth - play
}

// Whether the reason for refusing a belt is true.
pub spec fn is_fair_to_belt(refusal: BeltRefusal, machine: Machine, belt: Belt) -> Bool {
  match refusal {
    :loose => belt.from == belt.to
      or not has_wheel(machine.gears, belt.from)
      or not has_wheel(machine.gears, belt.to)
    :meshed => are_meshed(belt.from, belt.to)
    :doubled => any other in machine.belts { other.joins(belt.from, belt.to) }
    :too_many => machine.belts.size == 40
    :jam => is_in_one_train(belt, machine.gears) and not is_obeyed(belt, machine.gears)
  }
}
