// An invention is a machine and its secret: which gear the cord drives, and how the cord is laid.
import ./gear { Gear, Spin }
import ./machine { Machine }
import ./wheel { Wheel }

pub type Invention {
  pub readonly machine: Machine,
  pub readonly driver: Size,
  pub readonly seed: u16,
}
  claim @machine.gears.is_empty() or @driver < @machine.gears.size

// If `driver` isn't one of the gears, the seed picks one in the largest train.
pub fn Invention.new(machine: Machine, seed: u16, driver: Size? = none) -> Invention {
  claim result.machine == machine and result.seed == seed
  claim if driver is some(chosen) and chosen < machine.gears.size { result.driver == chosen }

  if driver is some(chosen) and chosen < machine.gears.size {
    return Invention { machine, driver: chosen, seed }
  }

  Invention { machine, driver: pick_driver(machine.gears, seed), seed }
}

fn pick_driver(gears: [Gear], seed: u16) -> Size {
  var best: Size = 0, most = 0
  for step in 0..gears.size {
    index = (step + Int(seed)) % gears.size
    driven = gears.count(gear => gear.train == gears[index].train)
    if driven > most {
      best = index
      most = driven
    }
  }

  best
}

pub fn Invention.driven_gear(self) -> Gear? {
  claim (result is none) == @machine.gears.is_empty()

  @machine.gears.get(@driver)
}

// The cord stays on its gear, unless that has gone.
pub fn Invention.rebuilt(self, machine: Machine) -> Invention {
  claim result.machine == machine
  claim if @driven_gear() is some(driven)
      and (any gear in machine.gears { gear.wheel == driven.wheel }) {
    result.driven_gear()?.wheel == driven.wheel
  }

  wheel = @driven_gear()?.wheel
  kept = machine.gears.find_where(gear => gear.wheel == wheel)
  Invention(machine, @seed, driver: if kept is none { @heir_among(machine.gears) } else { kept })
}

// Which of these gets the cord when its gear has gone, if any was in that one's train. The motor
// will turn it clockwise, so having turned that way counts for more than the size of its piece.
fn Invention.heir_among(self, gears: [Gear]) -> Size? {
  moving = gears.filter(gear => @direction(gear.wheel) is not none)
  heir = try moving.max_by(
    gear => (@direction(gear.wheel) == :clockwise, gears.count(other => other.train == gear.train))
  )
  gears.find(heir)
}

// The way that the motor turns a wheel, if it does.
fn Invention.direction(self, wheel: Wheel) -> Spin? {
  driven = try @driven_gear()
  gear = try @machine.gears.first_where(each => each.wheel == wheel)
  if gear.train != driven.train { return none }
  if gear.spin == driven.spin { Spin.clockwise } else { Spin.counterclockwise }
}

// The cords are laid by another seed, and the same gears go on turning the same way.
pub fn Invention.hidden_again(self, seed: u16) -> Invention {
  claim result.machine == @machine and result.driven_gear() == @driven_gear()
  claim result.seed != @seed

  Invention { ..self, seed: if seed == @seed { seed +% 1 } else { seed } }
}
