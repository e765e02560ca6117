// What it means for one gear to drive another through a chain of meshes and belts. None of this is
// built.
import ./belt { Belt }
import ./gear { Gear }
import ./wheel { Wheel, are_meshed }

pub spec fn are_joined(belts: [Belt], a: Wheel, b: Wheel) -> Bool {
  are_meshed(a, b) or any belt in belts { belt.joins(a, b) }
}

// Each gear on the path is meshed or belted to the one before it.
pub spec fn is_chain(gears: [Gear], belts: [Belt], path: [Int]) -> Bool {
  (every index in path { 0 <= index < gears.size }) and every step in 1..path.size {
    are_joined(belts, gears[path[step - 1]].wheel, gears[path[step]].wheel)
  }
}

pub spec data Chain { path: [Int] }

pub spec fn leads(gears: [Gear], belts: [Belt], chain: Chain, from: Int, to: Int) -> Bool {
  is_chain(gears, belts, chain.path)
    and chain.path.size > 0
    and chain.path[0] == from
    and chain.path[chain.path.size - 1] == to
}

pub spec fn are_linked(gears: [Gear], belts: [Belt], from: Int, to: Int) -> Bool {
  opaque

  any chain: Chain { leads(gears, belts, chain, from, to) }
}

pub type Group = train | cluster

pub spec fn Group.number(self, gear: Gear) -> Size {
  if self == :train { gear.train } else { gear.cluster }
}

pub spec fn groups_are_linked(group: Group, gears: [Gear], belts: [Belt]) -> Bool {
  every i, a in gears {
    every j, b in gears {
      group.number(a) != group.number(b) or are_linked(gears, belts, i, j)
    }
  }
}

// `after` has the wheels of `before`, and one more.
pub spec fn has_grown(before: [Gear], after: [Gear]) -> Bool {
  after.size == before.size + 1 and every i, gear in before { after[i].wheel == gear.wheel }
}

// Groups stay linked if the only ones that get the newest gear's number are those that it meshes
// with.
pub proof fn merged_groups_are_linked(group: Group, before: [Gear], after: [Gear], belts: [Belt]) {
  require groups_are_linked(group, before, belts), has_grown(before, after)
  require every i, gear in before {
    if group.number(after[i]) == group.number(after[before.size]) {
      any other in before {
        group.number(other) == group.number(gear)
          and are_meshed(other.wheel, after[before.size].wheel)
      }
    } else {
      group.number(after[i]) == group.number(gear)
    }
  }

  claim groups_are_linked(group, after, belts)

  spec newest = before.size
  prove every i in 0..newest {
    every j in 0..newest {
      if group.number(before[i]) == group.number(before[j]) { are_linked(after, belts, i, j) }
    }
  } by {
    links_last(before, after, belts, i, j)
  }

  // A gear reaches the newest by way of the one in its group that meshes with that.
  prove every i in 0..newest {
    every contact in 0..newest {
      if group.number(before[i]) == group.number(before[contact])
          and are_meshed(after[contact].wheel, after[newest].wheel) {
        are_linked(after, belts, i, newest) and are_linked(after, belts, newest, i)
      }
    }
  } by {
    // The chain to the newest gear.
    a_step_links(after, belts, contact, newest)
    links_join(after, belts, i, contact, newest)
    a_step_links(after, belts, newest, contact)

    // And the chain back.
    links_join(after, belts, newest, contact, i)
  }

  linked_to_itself(after, belts, newest)

  // That's every gear of the merged group.
  prove every i in 0..after.size {
    if group.number(after[i]) == group.number(after[newest]) {
      are_linked(after, belts, i, newest) and are_linked(after, belts, newest, i)
    }
  }

  // So any two gears of the merged group reach each other by way of the newest.
  prove every i in 0..after.size {
    every j in 0..after.size {
      if group.number(after[i]) == group.number(after[newest])
          and group.number(after[j]) == group.number(after[newest]) {
        are_linked(after, belts, i, j)
      }
    }
  } by {
    // One chain leads there, and another leads on.
    links_join(after, belts, i, newest, j)
  }
}

proof fn linked_to_itself(gears: [Gear], belts: [Belt], i: Int) {
  require 0 <= i < gears.size
  claim are_linked(gears, belts, i, i)

  prove leads(gears, belts, Chain { path: [i] }, i, i)
}

proof fn a_step_links(gears: [Gear], belts: [Belt], i: Int, j: Int) {
  require 0 <= i < gears.size,
    0 <= j < gears.size,
    are_joined(belts, gears[i].wheel, gears[j].wheel)
  claim are_linked(gears, belts, i, j)

  prove leads(gears, belts, Chain { path: [i, j] }, i, j)
}

proof fn links_join(gears: [Gear], belts: [Belt], from: Int, via: Int, to: Int) {
  require are_linked(gears, belts, from, via), are_linked(gears, belts, via, to)
  claim are_linked(gears, belts, from, to)

  prove every first: Chain {
    every second: Chain {
      if leads(gears, belts, first, from, via) and leads(gears, belts, second, via, to) {
        are_linked(gears, belts, from, to)
      }
    }
  } by {
    prove leads(gears, belts, Chain { path: first.path + second.path[1..] }, from, to)
  }
}

proof fn links_last(before: [Gear], after: [Gear], belts: [Belt], from: Int, to: Int) {
  require has_grown(before, after), are_linked(before, belts, from, to)
  claim are_linked(after, belts, from, to)
}
