// A machine is a set of gears and belts that can all turn. This file keeps the page's rules: other
// code only proposes them, and `plus` and `plus_belt` decide. terms.stet defines the words that
// the claims use.
import ./belt { Belt, most_belts }
import ./gear { Gear, Spin, mistiming, teeth_fit, ticks_per_tooth }
import ./linkage {
  Group, belted_trains_are_linked, clusters_stay_linked, groups_are_linked, keeps_wheels,
  merged_groups_are_linked,
}
import ./sheet { Point }
import ./terms {
  all_compatible, all_get_along, are_compatible, are_well_placed, clusters_are_within_trains,
  get_along, has_wheel, have_same_teeth, is_fair, is_fair_to_belt, is_in_one_train, is_obeyed,
  is_part_of, is_unmoved, meshes_twice_with_a_train, would_clash,
}
import ./wheel { Wheel, are_apart, are_meshed }

part lemmas/machine

pub type Refusal = overlap | odd_loop | clashing_teeth

// A belt is `loose` unless its ends are two different gears of the machine.
pub type BeltRefusal = loose | meshed | doubled | too_many | jam

pub type Machine { pub readonly gears: List<Gear>, pub readonly belts: List<Belt> }
  // Any two gears either have paper between them, or drive each other.
  claim all_get_along(@gears)
  // Each belt has two gears of its own, which turn as it says and are in one train.
  claim are_well_placed(@belts, @gears)
  claim every belt in @belts { is_obeyed(belt, @gears) and is_in_one_train(belt, @gears) }
  // Gears share a train only if a chain of meshes and belts joins them, and a cluster only if a
  // chain of meshes does.
  claim groups_are_linked(:train, @gears, @belts) and groups_are_linked(:cluster, @gears, [])
  claim clusters_are_within_trains(@gears)
  // The number that the next train and cluster will get is free.
  claim every gear in @gears { gear.train < @gears.size and gear.cluster < @gears.size }

pub fn Machine.new() -> Machine { Machine { gears: [], belts: [] } }

// Returns the machine with one more gear, or fails if that would overlap another or jam a loop.
// Each train that the gear meshes with is brought into step with it.
pub fn Machine.plus(self, gear: Gear) -> Machine {
  claim never panics
  claim if succeeds {
    result.gears.size == @gears.size + 1 and is_unmoved(gear, result.gears[@gears.size])
  }

  claim if succeeds {
    every i in 0..@gears.size { result.gears[i].wheel == @gears[i].wheel }
  }

  claim if succeeds { result.belts == @belts }
  claim if (every other in @gears { are_apart(other.wheel, gear.wheel) }) { succeeds }
  claim if fails refusal { is_fair(refusal, @gears, gear) }

  // No gear is turned if the new one fits as it is.
  claim if (every other in @gears { are_compatible(other, gear) }) {
    succeeds and every i, before in @gears { is_unmoved(before, result.gears[i]) }
  }

  // A train that the gear doesn't mesh with is left alone.
  claim if succeeds {
    every i, before in @gears {
      result.gears[i] == before or any other in @gears {
        other.train == before.train and are_meshed(other.wheel, gear.wheel)
      }
    }
  }

  // A train or a cluster is numbered after its newest gear.
  added = Gear { ..gear, train: @gears.size, cluster: @gears.size }
  var gears = copy @gears
  for i in 0..@gears.size {
    invariant gears.size == @gears.size
    invariant every k in 0..gears.size { gears[k].wheel == @gears[k].wheel }
    invariant all_get_along(gears)
    invariant every k in 0..i { get_along(gears[k], added) }
    invariant every k in 0..gears.size { gears[k] == in_step(@gears[k], @gears, i, added) }

    other = gears[i]
    if are_apart(other.wheel, added.wheel) { continue }
    if not are_meshed(other.wheel, added.wheel) { fail Refusal.overlap }
    if other.cluster != added.cluster { gears = gears.map(each => joined(each, other, added)) }

    // These can only fail at a second contact with one train, which closes a loop.
    if gears[i].spin == added.spin { fail Refusal.odd_loop }
    prove if not teeth_fit(gears[i], added) {
      first_contact(@gears, i, :cluster, @gears[i].cluster, added.wheel) is some(earlier)
        and meshes_twice_with_a_train(gear.wheel, @gears[earlier], @gears[i])
        and would_clash(gear, @gears[earlier], @gears[i])
    }

    if not teeth_fit(gears[i], added) { fail Refusal.clashing_teeth }
  }

  gears.push(added)
  proof belts_stay_on(self, gears)
  proof merged_groups_are_linked(:train, @gears, gears, @belts)
  proof merged_groups_are_linked(:cluster, @gears, gears, [])
  Machine { gears, belts: copy @belts }
}

// Returns the machine with one more belt, or fails if that has no place or would jam a loop. If the
// belt joins two trains, the one at its `to` end is reversed if need be.
pub fn Machine.plus_belt(self, belt: Belt) -> Machine {
  claim never panics
  claim if succeeds { result.belts == @belts + [belt] }
  claim if succeeds { have_same_teeth(result.gears, @gears) }
  claim if fails refusal { is_fair_to_belt(refusal, self, belt) }
  claim if is_fair_to_belt(:jam, self, belt) { fails }

  // No gear is reversed if the belt fits as it is.
  claim if succeeds and is_obeyed(belt, @gears) {
    every i, before in @gears { is_unmoved(before, result.gears[i]) }
  }

  near = @gears.first_where(gear => gear.wheel == belt.from) else fail BeltRefusal.loose
  far = @gears.first_where(gear => gear.wheel == belt.to) else fail BeltRefusal.loose
  if belt.from == belt.to { fail BeltRefusal.loose }
  if are_meshed(belt.from, belt.to) { fail BeltRefusal.meshed }
  if @belts.any(other => other.joins(belt.from, belt.to)) { fail BeltRefusal.doubled }
  if @belts.size >= most_belts { fail BeltRefusal.too_many }
  spin = belt.passes_on(near.spin)
  if near.train == far.train and far.spin != spin { fail BeltRefusal.jam }

  train = max(near.train, far.train)
  gears = @gears.map(gear => {
    if gear.train == near.train { Gear { ..gear, train } } else { coupled(gear, far, spin, train) }
  })

  prove have_same_teeth(gears, @gears)

  // No two gears have the same wheel.
  prove every gear in @gears {
    (gear.wheel != belt.from or gear == near) and (gear.wheel != belt.to or gear == far)
  }

  prove is_obeyed(belt, gears) and is_in_one_train(belt, gears)
  proof belts_stay_on(self, gears)
  proof belted_trains_are_linked(@gears, gears, @belts, belt, near, far)
  proof clusters_stay_linked(@gears, gears)
  Machine { gears, belts: copy @belts + [belt] }
}

// What becomes of `gear` when `contact` is brought into step with `added`. If a belt has made those
// one train already, it's too late to reverse it.
fn joined(gear: Gear, contact: Gear, added: Gear) -> Gear {
  fitted = timed(gear, contact, added)
  if contact.train == added.train { return fitted }
  coupled(fitted, contact, added.spin.opposite(), added.train)
}

// What becomes of `gear` when the whole cluster of `contact` is turned until that fits `added`.
fn timed(gear: Gear, contact: Gear, added: Gear) -> Gear {
  if gear.cluster != contact.cluster { return gear }
  error = if teeth_fit(contact, added) { 0 } else { mistiming(contact, added) }
  shift = if gear.spin == contact.spin { -error } else { error }
  Gear { ..gear, phase: (gear.phase + shift).floor_mod(ticks_per_tooth), cluster: added.cluster }
}

// What becomes of `gear` when the train of `contact` joins `train`, with `contact` turning by
// `spin`.
fn coupled(gear: Gear, contact: Gear, spin: Spin, train: Size) -> Gear {
  if gear.train != contact.train { return gear }
  Gear { ..gear, spin: if contact.spin == spin { gear.spin } else { gear.spin.opposite() }, train }
}

// Like `plus`, but it times the new gear to the oldest one that it meshes with.
pub fn Machine.plus_wheel(self, wheel: Wheel) -> Machine {
  claim never panics
  claim if succeeds { result.gears.size == @gears.size + 1 }
  claim if succeeds { result.gears[@gears.size].wheel == wheel }

  neighbor = @gears.first_where(gear => are_meshed(gear.wheel, wheel))
  @plus(neighbor.map(found => Gear.driven_by(found, wheel)) else Gear { wheel })
}

pub fn Machine.of(gears: [Gear]) -> Machine {
  claim never panics
  claim if succeeds { result.gears.size == gears.size and result.belts.is_empty() }
  claim if all_compatible(gears) {
    succeeds and every i, gear in gears { is_unmoved(gear, result.gears[i]) }
  }

  var machine = Machine()
  for count, gear in gears {
    invariant machine.gears.size == count and machine.belts.is_empty()
    invariant if all_compatible(gears) {
      every i in 0..count { is_unmoved(gears[i], machine.gears[i]) }
    }

    machine = machine.plus(gear)
  }

  machine
}

// The machine of these gears and belts, if each could have been added in its turn.
pub fn Machine.belted(gears: [Gear], belts: [Belt]) -> Machine? {
  spec fit_as_they_are = all_compatible(gears)
    and are_well_placed(belts, gears)
    and every belt in belts { is_obeyed(belt, gears) }
  claim never panics
  claim if result is some(built) { built.gears.size == gears.size and built.belts == belts }
  claim if fit_as_they_are {
    result is some(built) and every i, gear in gears { is_unmoved(gear, built.gears[i]) }
  }

  var machine = Machine.of(gears) catch _ { return none }
  for count, belt in belts {
    invariant machine.gears.size == gears.size and machine.belts == belts[..count]
    invariant if fit_as_they_are {
      every i, gear in gears { is_unmoved(gear, machine.gears[i]) }
    }

    machine = machine.plus_belt(belt) catch _ { return none }
  }

  machine
}

pub fn Machine.without_belt(self, belt: Belt) -> Machine {
  claim never panics
  claim result.belts == @belts.filter(other => other != belt)
  claim result.gears.size == @gears.size and is_part_of(result, self)
  claim every i, after in result.gears { is_unmoved(@gears[i], after) }

  Machine.belted(@gears, @belts.filter(other => other != belt))
    else panic("taking a belt off can't make the rest jam")
}

// The gear's belts go with it.
pub fn Machine.without(self, index: Size) -> Machine {
  proved require index < @gears.size
  claim never panics
  claim result.gears.size == @gears.size - 1 and is_part_of(result, self)
  claim result.belts == @belts.filter(belt => not belt.is_on(@gears[index].wheel))
  claim every i, after in result.gears {
    is_unmoved(@gears[if i < index { i } else { i + 1 }], after)
  }

  var gears = copy @gears
  gone = gears.remove(index).wheel
  belts = @belts.filter(belt => not belt.is_on(gone))

  // What's left fits as it is.
  prove all_compatible(gears)
  prove are_well_placed(belts, gears)
  prove every belt in belts { is_obeyed(belt, gears) }
  Machine.belted(gears, belts) else panic("taking a gear out can't make the others overlap or jam")
}

// Where the gear at one end of a belt is among the gears.
pub fn Machine.index_of(self, end: Wheel) -> Size {
  claim @gears.get(result)?.wheel == end

  @gears.find_where(gear => gear.wheel == end) else panic("a belt is on gears of its machine")
}

pub fn Machine.has_belt_on(self, wheel: Wheel) -> Bool { @belts.any(belt => belt.is_on(wheel)) }

pub fn Machine.neighbors(self, index: Size) -> List<Size> {
  var found = List<Size>()
  for i, other in @gears {
    if are_meshed(other.wheel, @gears[index].wheel) { found.push(i) }
  }

  found
}

// The gears whose teeth come within `reach` of a point, with the nearest first.
pub fn Machine.gears_near(self, point: Point, reach: F64) -> List<Size> {
  var found = List<Size>()
  for i, gear in @gears {
    if gear.wheel.distance_to(point) <= reach { found.push(i) }
  }

  found.sorted_by(i => @gears[i].wheel.distance_to(point))
}

pub fn Machine.gear_at(self, point: Point) -> Size? { @gears_near(point, 0.0).first() }
