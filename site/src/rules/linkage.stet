// What it means for one gear to drive another through a chain of meshes and belts. None of this is
// built.
import ./belt { Belt }
import ./gear { Gear }
import ./wheel { Wheel, are_meshed }

pub spec fn are_joined(belts: [Belt], a: Wheel, b: Wheel) -> Bool {
  are_meshed(a, b) or any belt in belts { belt.joins(a, b) }
}

// Each gear on the path is meshed or belted to the one before it.
pub spec fn is_chain(gears: [Gear], belts: [Belt], path: [Int]) -> Bool {
  (every index in path { 0 <= index < gears.size }) and every step in 1..path.size {
    are_joined(belts, gears[path[step - 1]].wheel, gears[path[step]].wheel)
  }
}

pub spec data Chain { path: [Int] }

pub spec fn leads(gears: [Gear], belts: [Belt], chain: Chain, from: Int, to: Int) -> Bool {
  is_chain(gears, belts, chain.path)
    and chain.path.size > 0
    and chain.path[0] == from
    and chain.path[chain.path.size - 1] == to
}

pub spec fn are_linked(gears: [Gear], belts: [Belt], from: Int, to: Int) -> Bool {
  opaque

  any chain: Chain { leads(gears, belts, chain, from, to) }
}

pub type Group = train | cluster

pub spec fn Group.number(self, gear: Gear) -> Size {
  if self == :train { gear.train } else { gear.cluster }
}

pub spec fn groups_are_linked(group: Group, gears: [Gear], belts: [Belt]) -> Bool {
  every i, a in gears {
    every j, b in gears {
      group.number(a) != group.number(b) or are_linked(gears, belts, i, j)
    }
  }
}

// `after` begins with the wheels of `before`.
pub spec fn keeps_wheels(before: [Gear], after: [Gear]) -> Bool {
  after.size >= before.size and every i, gear in before { after[i].wheel == gear.wheel }
}

// Groups stay linked if the only ones that get the newest gear's number are those that it meshes
// with.
pub proof fn merged_groups_are_linked(group: Group, before: [Gear], after: [Gear], belts: [Belt]) {
  require groups_are_linked(group, before, belts)
  require keeps_wheels(before, after), after.size == before.size + 1
  require every i, gear in before {
    if group.number(after[i]) == group.number(after[before.size]) {
      any other in before {
        group.number(other) == group.number(gear)
          and are_meshed(other.wheel, after[before.size].wheel)
      }
    } else {
      group.number(after[i]) == group.number(gear)
    }
  }

  claim groups_are_linked(group, after, belts)

  spec newest = before.size
  prove every i in 0..newest {
    every j in 0..newest {
      if group.number(before[i]) == group.number(before[j]) { are_linked(after, belts, i, j) }
    }
  } by {
    links_last(before, after, belts, i, j)
  }

  // A gear reaches the newest by way of the one in its group that meshes with that.
  prove every i in 0..newest {
    every contact in 0..newest {
      if group.number(before[i]) == group.number(before[contact])
          and are_meshed(after[contact].wheel, after[newest].wheel) {
        are_linked(after, belts, i, newest) and are_linked(after, belts, newest, i)
      }
    }
  } by {
    // The chain to the newest gear.
    a_step_links(after, belts, contact, newest)
    links_join(after, belts, i, contact, newest)
    a_step_links(after, belts, newest, contact)

    // And the chain back.
    links_join(after, belts, newest, contact, i)
  }

  linked_to_itself(after, belts, newest)

  // That's every gear of the merged group.
  prove every i in 0..after.size {
    if group.number(after[i]) == group.number(after[newest]) {
      are_linked(after, belts, i, newest) and are_linked(after, belts, newest, i)
    }
  }

  // So any two gears of the merged group reach each other by way of the newest.
  prove every i in 0..after.size {
    every j in 0..after.size {
      if group.number(after[i]) == group.number(after[newest])
          and group.number(after[j]) == group.number(after[newest]) {
        are_linked(after, belts, i, j)
      }
    }
  } by {
    // One chain leads there, and another leads on.
    links_join(after, belts, i, newest, j)
  }
}

// Trains stay linked if the only two that come to share a number are those of a new belt's ends.
pub proof fn belted_trains_are_linked(
  before: [Gear],
  after: [Gear],
  belts: [Belt],
  belt: Belt,
  near: Gear,
  far: Gear,
) {
  require groups_are_linked(:train, before, belts)
  require keeps_wheels(before, after), after.size == before.size
  require before.has(near), before.has(far), belt.joins(near.wheel, far.wheel)
  require every i, a in before {
    every j, b in before {
      if after[i].train == after[j].train and a.train != b.train {
        (a.train == near.train and b.train == far.train)
          or (a.train == far.train and b.train == near.train)
      }
    }
  }

  claim groups_are_linked(:train, after, belts + [belt])

  spec more = belts + [belt]
  prove every i in 0..before.size {
    every j in 0..before.size {
      if before[i].train == before[j].train { are_linked(after, more, i, j) }
    }
  } by {
    links_last(before, after, belts, i, j)
    links_outlast_a_belt(after, belts, belt, i, j)
  }

  // A gear of one train reaches its own end of the belt, then the other end, and goes on from
  // there.
  prove every i in 0..before.size {
    every j in 0..before.size {
      every start in 0..before.size {
        every end in 0..before.size {
          if before[i].train == before[start].train
              and belt.joins(before[start].wheel, before[end].wheel)
              and before[end].train == before[j].train {
            are_linked(after, more, i, j)
          }
        }
      }
    }
  } by {
    a_step_links(after, more, start, end)
    links_join(after, more, i, start, end)

    // And on from the far end.
    links_join(after, more, i, end, j)
  }
}

pub proof fn clusters_stay_linked(before: [Gear], after: [Gear]) {
  require groups_are_linked(:cluster, before, [])
  require keeps_wheels(before, after), after.size == before.size
  require every i, gear in before { after[i].cluster == gear.cluster }
  claim groups_are_linked(:cluster, after, [])

  prove every i in 0..before.size {
    every j in 0..before.size {
      if before[i].cluster == before[j].cluster { are_linked(after, [], i, j) }
    }
  } by {
    links_last(before, after, [], i, j)
  }
}

proof fn linked_to_itself(gears: [Gear], belts: [Belt], i: Int) {
  require 0 <= i < gears.size
  claim are_linked(gears, belts, i, i)

  prove leads(gears, belts, Chain { path: [i] }, i, i)
}

proof fn a_step_links(gears: [Gear], belts: [Belt], i: Int, j: Int) {
  require 0 <= i < gears.size,
    0 <= j < gears.size,
    are_joined(belts, gears[i].wheel, gears[j].wheel)
  claim are_linked(gears, belts, i, j)

  prove leads(gears, belts, Chain { path: [i, j] }, i, j)
}

proof fn links_join(gears: [Gear], belts: [Belt], from: Int, via: Int, to: Int) {
  require are_linked(gears, belts, from, via), are_linked(gears, belts, via, to)
  claim are_linked(gears, belts, from, to)

  prove every first: Chain {
    every second: Chain {
      if leads(gears, belts, first, from, via) and leads(gears, belts, second, via, to) {
        are_linked(gears, belts, from, to)
      }
    }
  } by {
    prove leads(gears, belts, Chain { path: first.path + second.path[1..] }, from, to)
  }
}

proof fn links_last(before: [Gear], after: [Gear], belts: [Belt], from: Int, to: Int) {
  require keeps_wheels(before, after), are_linked(before, belts, from, to)
  claim are_linked(after, belts, from, to)
}

proof fn links_outlast_a_belt(gears: [Gear], belts: [Belt], belt: Belt, from: Int, to: Int) {
  require are_linked(gears, belts, from, to)
  claim are_linked(gears, belts + [belt], from, to)
}
