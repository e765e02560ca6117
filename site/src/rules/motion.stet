// How far each train has moved. A train has one position, so its gears can't get out of step.
import ./gear { Gear, is_angle_of, ticks_per_tooth }
import ./machine { Machine }
import ./terms { has_wheel }
import ./wheel { Wheel }

// The motor's speed, in ticks a second.
pub const cruise = 2500

// The share of its speed that a free train keeps after a second.
const glide = 0.2

// Slower than this, a free train sticks.
const crawl = 60.0

data Train { travel: Int = 0, speed: F64 = 0.0 }

pub type Motion {
  trains: Map<Size, Train>,
  // How many whole teeth a gear is ahead of its train, having turned apart from it before a join.
  leads: Map<Wheel, Int> = Map(),
}

pub fn Motion.new() -> Motion { Motion { trains: Map() } }

pub fn Motion.lead(self, wheel: Wheel) -> Int { @leads.get(wheel) else 0 }

pub fn Motion.train_travel(self, gear: Gear) -> Int { @trains.get(gear.train)?.travel else 0 }

fn Motion.travel(self, gear: Gear) -> Int {
  @train_travel(gear) + @lead(gear.wheel) * ticks_per_tooth
}

// This is true of any two moments with no change to the machine between them.
pub spec fn have_same_leads(earlier: Motion, later: Motion) -> Bool {
  every wheel: Wheel { later.lead(wheel) == earlier.lead(wheel) }
}

// How many ticks clockwise a gear has turned. The laws are about this, and it can't overflow.
pub spec fn Motion.turned(self, gear: Gear) -> Int {
  forward = @train_travel(gear) + 1000 * @lead(gear.wheel)
  if gear.spin == :clockwise { gear.phase + forward } else { gear.phase - forward }
}

pub fn Motion.ticks(self, gear: Gear) -> Int { gear.ticks(@travel(gear)) }

// The angle at which a gear is drawn.
pub fn Motion.degrees(self, gear: Gear) -> F64 {
  claim is_angle_of(result, @turned(gear), gear.wheel.teeth)

  gear.degrees(@travel(gear))
}

pub spec fn Motion.is_at_rest(self, gear: Gear) -> Bool {
  (@trains.get(gear.train)?.speed else 0.0) == 0.0
}

// The motor turns its gear clockwise. The train of the gear that's `held` moves only by hand.
pub fn Motion.advance(edit self, seconds: F64, driven: Gear?, held: Gear?) {
  claim have_same_leads(old self, self)
  claim if held is some(gear) { @turned(gear) == old @turned(gear) }

  // Nothing but the motor can start a train.
  claim every gear: Gear {
    if driven?.train != gear.train and old @is_at_rest(gear) {
      @is_at_rest(gear) and @turned(gear) == old @turned(gear)
    }
  }

  if driven is some(gear) and not @trains.has(gear.train) { @trains[gear.train] = Train {} }
  for number, edit train in @trains {
    wanted = if driven is some(gear) and gear.train == number {
      gear.spin.signed(cruise)
    } else {
      0
    }

    if wanted == 0 and train.speed == 0.0 { continue }
    if held?.train == number {
      train.speed *= glide.pow(8.0 * seconds)
      continue
    }

    train.speed = F64(wanted) + (train.speed - F64(wanted)) * glide.pow(seconds)
    if wanted == 0 and train.speed.abs() < crawl { train.speed = 0.0 }
    train.travel += (train.speed * seconds).round().to_int_clamped()
  }
}

// Turns a gear clockwise by hand. Quick pushes add up to a speed, which it keeps when it's let go.
pub fn Motion.push(edit self, gear: Gear, ticks: Int) {
  claim have_same_leads(old self, self)
  claim @turned(gear) == old @turned(gear) + ticks
  claim every other: Gear {
    if other.train != gear.train {
      @turned(other) == old @turned(other) and @is_at_rest(other) == old @is_at_rest(other)
    }
  }

  edit train = @trains.get_or_insert(gear.train, Train {})
  train.travel += gear.spin.signed(ticks)
  train.speed += 10.0 * F64(gear.spin.signed(ticks))
}

// Whether `gear` is at the angle that it had before a change.
pub spec fn goes_on(gear: Gear, motion: Motion, before: Machine, earlier: Motion) -> Bool {
  any former in before.gears {
    former.wheel == gear.wheel and motion.turned(gear) == earlier.turned(former)
  }
}

// After a change to the machine, the oldest gear of each train goes on just as it was. But if the
// belts have changed, the `driven` gear does, and the rest of its train gives way.
pub fn Motion.carried(self, before: Machine, after: Machine, driven: Wheel? = none) -> Motion {
  claim every gear in after.gears {
    if before.belts != after.belts
        and gear.wheel == driven
        and has_wheel(before.gears, gear.wheel) {
      goes_on(gear, result, before, self)
    }
  }

  // Some gear of each train keeps its angle. That it's the oldest, and its speed, are only tested.
  claim every gear in after.gears {
    if (any former in before.gears { former.wheel == gear.wheel }) {
      any other in after.gears {
        other.train == gear.train and goes_on(other, result, before, self)
      }
    }
  }

  // No change jolts a gear by more than the half tooth that it may take to fit a new neighbor.
  claim every gear in after.gears {
    every former in before.gears {
      if former.wheel == gear.wheel { (result.turned(gear) - @turned(former)).abs() <= 500 }
    }
  }

  var trains = Map<Size, Train>(), leads = Map<Wheel, Int>()
  if before.belts != after.belts
      and after.gears.first_where(gear => gear.wheel == driven) is some(steady)
      and before.gears.first_where(gear => gear.wheel == driven) is some(former) {
    trains[steady.train] = @train_for(steady, former)
    prove goes_on(steady, Motion { trains, leads }, before, self)
  }

  for count, gear in after.gears {
    invariant every i in 0..count {
      if (any former in before.gears { former.wheel == after.gears[i].wheel }) {
        trains.has(after.gears[i].train)
      }
    }

    invariant every number, _ in trains {
      any i in 0..after.gears.size {
        after.gears[i].train == number
          and goes_on(after.gears[i], Motion { trains, leads }, before, self)
      }
    }

    invariant every i in count..after.gears.size { not leads.has(after.gears[i].wheel) }
    invariant every other in after.gears {
      if before.belts != after.belts
          and other.wheel == driven
          and has_wheel(before.gears, other.wheel) {
        trains.has(other.train) and goes_on(other, Motion { trains, leads }, before, self)
      }
    }

    invariant every i in 0..count {
      every former in before.gears {
        if former.wheel == after.gears[i].wheel {
          (Motion { trains, leads }.turned(after.gears[i]) - @turned(former)).abs() <= 500
        }
      }
    }

    former = before.gears.first_where(other => other.wheel == gear.wheel) else continue

    // No two gears of a machine have the same wheel.
    prove every other in before.gears {
      if other.wheel == gear.wheel { other == former }
    }

    prove every i in 0..after.gears.size { i == count or after.gears[i].wheel != gear.wheel }
    spec so_far = Motion { trains, leads }
    own = @train_for(gear, former)
    if not trains.has(gear.train) { trains[gear.train] = own }
    ahead = own.travel - trains[gear.train].travel
    leads[gear.wheel] = (ahead + ticks_per_tooth / 2).floor_div(ticks_per_tooth)
    prove (Motion { trains, leads }.turned(gear) - @turned(former)).abs() <= 500
    prove if so_far.trains.has(gear.train) and goes_on(gear, so_far, before, self) {
      goes_on(gear, Motion { trains, leads }, before, self)
    }

    prove every i in 0..after.gears.size {
      if i != count and so_far.trains.has(after.gears[i].train) {
        Motion { trains, leads }.turned(after.gears[i]) == so_far.turned(after.gears[i])
      }
    }
  }

  Motion { trains, leads }
}

// How the train of `gear` has to move, for that to have the angle and the speed that `former` has.
fn Motion.train_for(self, gear: Gear, former: Gear) -> Train {
  speed = @trains.get(former.train)?.speed else 0.0
  Train {
    travel: gear.spin.signed(@ticks(former) - gear.phase),
    speed: if former.spin == gear.spin { speed } else { -speed },
  }
}
