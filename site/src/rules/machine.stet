// A machine is a set of gears that can all turn. This file keeps the page's rules: other code only
// proposes gears, and `plus` decides.
import ./gear { Gear, mistiming, teeth_fit, ticks_per_tooth }
import ./sheet { Point }
import ./wheel { Wheel, are_apart, are_meshed }

pub type Refusal = overlap | odd_loop | clashing_teeth

pub type Machine { pub readonly gears: List<Gear> }
  // Any two gears either have paper between them, or drive each other.
  claim all_get_along(@gears)

spec fn all_get_along(gears: [Gear]) -> Bool {
  every later in 0..gears.size {
    every earlier in 0..later { get_along(gears[earlier], gears[later]) }
  }
}

spec fn get_along(a: Gear, b: Gear) -> Bool {
  are_apart(a.wheel, b.wheel)
    or (are_meshed(a.wheel, b.wheel)
      and a.train == b.train
      and a.spin != b.spin
      and teeth_fit(a, b))
}

pub fn Machine.new() -> Machine { Machine { gears: [] } }

pub fn Machine.of(gears: [Gear]) -> Machine {
  var machine = Machine()
  for gear in gears { machine = machine.plus(gear) }
  machine
}

// Returns the machine with one more gear, or fails if that would overlap another or jam a loop.
// Each train that the gear meshes with is brought into step with it.
pub fn Machine.plus(self, gear: Gear) -> Machine {
  claim if succeeds {
    result.gears.size == @gears.size + 1 and result.gears[@gears.size].wheel == gear.wheel
  }

  claim if succeeds {
    every i in 0..@gears.size { result.gears[i].wheel == @gears[i].wheel }
  }

  claim if (every other in @gears { are_apart(other.wheel, gear.wheel) }) { succeeds }

  // A train is numbered after its newest gear.
  added = Gear { ..gear, train: @gears.size }
  var gears = copy @gears
  for i in 0..@gears.size {
    invariant gears.size == @gears.size
    invariant every k in 0..gears.size { gears[k].wheel == @gears[k].wheel }
    invariant all_get_along(gears)
    invariant every k in 0..i { get_along(gears[k], added) }

    other = gears[i]
    if are_apart(other.wheel, added.wheel) { continue }
    if not are_meshed(other.wheel, added.wheel) { fail Refusal.overlap }
    if other.train != added.train { gears = gears.map(each => joined(each, other, added)) }

    // These can only fail at a second contact with one train, which closes a loop.
    if gears[i].spin == added.spin { fail Refusal.odd_loop }
    if not teeth_fit(gears[i], added) { fail Refusal.clashing_teeth }
  }

  gears.push(added)
  Machine { gears }
}

// What becomes of `gear` when the whole train of `contact` is turned until that fits `added`.
fn joined(gear: Gear, contact: Gear, added: Gear) -> Gear {
  if gear.train != contact.train { return gear }
  error = if teeth_fit(contact, added) { 0 } else { mistiming(contact, added) }
  shift = if gear.spin == contact.spin { -error } else { error }
  Gear {
    wheel: gear.wheel,
    spin: if contact.spin == added.spin { gear.spin.opposite() } else { gear.spin },
    phase: (gear.phase + shift).floor_mod(ticks_per_tooth),
    train: added.train,
  }
}

// Like `plus`, but it times the new gear to the oldest one that it meshes with.
pub fn Machine.plus_wheel(self, wheel: Wheel) -> Machine {
  neighbor = @gears.first_where(gear => are_meshed(gear.wheel, wheel))
  @plus(neighbor.map(found => Gear.driven_by(found, wheel)) else Gear { wheel })
}

pub fn Machine.without(self, index: Size) -> Machine {
  require index < @gears.size

  var gears = copy @gears
  _ = gears.remove(index)
  Machine.of(gears) catch _ {
    panic("taking a gear out can't make the others overlap or jam")
  }
}

pub fn Machine.neighbors(self, index: Size) -> List<Size> {
  var found = List<Size>()
  for i, other in @gears {
    if are_meshed(other.wheel, @gears[index].wheel) { found.push(i) }
  }

  found
}

// Whether two gears are the same, are meshed, or have a neighbor in common.
pub fn Machine.are_close_kin(self, a: Size, b: Size) -> Bool {
  a == b or @neighbors(a).any(next => next == b or are_meshed(@gears[next].wheel, @gears[b].wheel))
}

// The gears whose teeth come within `reach` of a point, with the nearest first.
pub fn Machine.gears_near(self, point: Point, reach: F64) -> List<Size> {
  var found = List<Size>()
  for i, gear in @gears {
    if gear.wheel.distance_to(point) <= reach { found.push(i) }
  }

  found.sorted_by(i => @gears[i].wheel.distance_to(point))
}

pub fn Machine.gear_at(self, point: Point) -> Size? { @gears_near(point, 0.0).first() }
