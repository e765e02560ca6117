// An invention is a machine and its secret: which gear the cord drives, and how the cord is laid.
import ./gear { Gear }
import ./machine { Machine }

pub type Invention {
  pub readonly machine: Machine,
  pub readonly driver: Size,
  pub readonly seed: u16,
}
  claim @machine.gears.is_empty() or @driver < @machine.gears.size

// If `driver` isn't one of the gears, the seed picks one in the largest train.
pub fn Invention.new(machine: Machine, seed: u16, driver: Size? = none) -> Invention {
  claim result.machine == machine and result.seed == seed
  claim if driver is some(chosen) and chosen < machine.gears.size { result.driver == chosen }

  if driver is some(chosen) and chosen < machine.gears.size {
    return Invention { machine, driver: chosen, seed }
  }

  Invention { machine, driver: pick_driver(machine.gears, seed), seed }
}

fn pick_driver(gears: [Gear], seed: u16) -> Size {
  var best: Size = 0, most = 0
  for step in 0..gears.size {
    index = (step + Int(seed)) % gears.size
    driven = gears.count(gear => gear.train == gears[index].train)
    if driven > most {
      best = index
      most = driven
    }
  }

  best
}

pub fn Invention.driven_gear(self) -> Gear? {
  claim (result is none) == @machine.gears.is_empty()

  @machine.gears.get(@driver)
}

// The cord stays on its gear, unless that has gone.
pub fn Invention.rebuilt(self, machine: Machine) -> Invention {
  claim result.machine == machine
  claim if @driven_gear() is some(driven)
      and (any gear in machine.gears { gear.wheel == driven.wheel }) {
    result.driven_gear()?.wheel == driven.wheel
  }

  wheel = @driven_gear()?.wheel
  Invention(machine, @seed, driver: machine.gears.find_where(gear => gear.wheel == wheel))
}

// The cords are laid by another seed, and the same gears go on turning the same way.
pub fn Invention.hidden_again(self, seed: u16) -> Invention {
  claim result.machine == @machine and result.driven_gear() == @driven_gear()
  claim result.seed != @seed

  Invention { ..self, seed: if seed == @seed { seed +% 1 } else { seed } }
}
