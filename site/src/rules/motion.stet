// How far each train has moved. A train has one position, so its gears can't get out of step.
import ./gear { Gear }
import ./machine { Machine }

// The motor's speed, in ticks a second.
pub const cruise = 2500

// The share of its speed that a free train keeps after a second.
const glide = 0.2

// Slower than this, a free train sticks.
const crawl = 60.0

data Train { travel: Int = 0, speed: F64 = 0.0 }

pub type Motion { trains: Map<Size, Train> }

pub fn Motion.new() -> Motion { Motion { trains: Map() } }

pub fn Motion.travel(self, gear: Gear) -> Int { @trains.get(gear.train)?.travel else 0 }

// The motor turns its gear clockwise. The train of the gear that's `held` moves only by hand.
pub fn Motion.advance(edit self, seconds: F64, driven: Gear?, held: Gear?) {
  if driven is some(gear) and not @trains.has(gear.train) { @trains[gear.train] = Train {} }
  for number, edit train in @trains {
    if held?.train == number {
      train.speed *= glide.pow(8.0 * seconds)
      continue
    }

    wanted = if driven is some(gear) and gear.train == number {
      gear.spin.signed(cruise)
    } else {
      0
    }

    train.speed = F64(wanted) + (train.speed - F64(wanted)) * glide.pow(seconds)
    if wanted == 0 and train.speed.abs() < crawl { train.speed = 0.0 }
    train.travel += (train.speed * seconds).round().to_int_clamped()
  }
}

// Turns a gear clockwise by hand. Quick pushes add up to a speed, which it keeps when it's let go.
pub fn Motion.push(edit self, gear: Gear, ticks: Int) {
  edit train = @trains.get_or_insert(gear.train, Train {})
  train.travel += gear.spin.signed(ticks)
  train.speed += 10.0 * F64(gear.spin.signed(ticks))
}

// After a change to the machine, the oldest gear of each train goes on just as it was.
pub fn Motion.carried(self, before: Machine, after: Machine) -> Motion {
  var trains = Map<Size, Train>()
  for gear in after.gears {
    if trains.has(gear.train) { continue }
    former = before.gears.first_where(other => other.wheel == gear.wheel) else continue
    speed = @trains.get(former.train)?.speed else 0.0
    trains[gear.train] = Train {
      travel: gear.spin.signed(former.ticks(@travel(former)) - gear.phase),
      speed: if former.spin == gear.spin { speed } else { -speed },
    }
  }

  Motion { trains }
}
