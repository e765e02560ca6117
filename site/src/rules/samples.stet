// Machines to start from. They're drawn by the same pen as anyone else's.
import math { tau }
import ./doodles { circle, curve, lines }
import ./machine { Machine }
import ./packing { pack }
import ./sheet { Point, point, polar }

pub table Sample | label: Str {
  blank          | "Blank sheet"
  snail          | "Tireless snail"
  locomotive     | "Coal-free locomotive"
  heart          | "Everlasting heart"
}

pub fn Sample.machine(self) -> Machine {
  var built = Machine()
  for trail in @trails() { built = pack(built, trail).machine }
  built
}

// Whether New could make this very drawing again. No sample has a belt.
pub fn is_sample(machine: Machine) -> Bool {
  claim if not machine.belts.is_empty() { not result }

  machine.belts.is_empty() and Sample.all.any(sample => have_same_gears(machine, sample.machine()))
}

// Only places and sizes count, since a line that's drawn and then erased can change the rest.
fn have_same_gears(a: Machine, b: Machine) -> Bool {
  claim result == (has_every_gear_of(a, b) and has_every_gear_of(b, a))

  Set.of(a.gears.map(gear => gear.wheel)) == Set.of(b.gears.map(gear => gear.wheel))
}

spec fn has_every_gear_of(machine: Machine, other: Machine) -> Bool {
  every wanted in other.gears {
    any gear in machine.gears { gear.wheel == wanted.wheel }
  }
}

fn Sample.trails(self) -> List<List<Point>> {
  match self {
    :blank => []
    :snail => [
      lines([(900, 6200), (8300, 6200), (9300, 5600), (9700, 4500), (9800, 2900)]),
      curve(along => point(4900.0, 3400.0) + polar(2900.0 - 2600.0 * along, 1.2 - 11.5 * along)),
      curve(along => point(8300.0, 2500.0) + polar(1300.0, 0.2 - 1.5 * along)),
      curve(along => point(11300.0, 2500.0) + polar(1300.0, 2.94 + 1.5 * along)),
    ]
    :locomotive => [
      lines([
        (2000, 4400), (2000, 1200), (4600, 1200), (4600, 2500), (10000, 2500), (10000, 4400),
        (2000, 4400),
      ]),
      lines([(8600, 2500), (8600, 800)]),
      circle(3400.0, 5600.0, 850.0),
      circle(6000.0, 5600.0, 850.0),
      circle(8600.0, 5600.0, 850.0),
    ]
    :heart => [curve(along => heart(tau * (along + 0.5)))]
  }
}

fn heart(angle: F64) -> Point {
  rise = 13.0 * angle.cos() - 5.0 * (2.0 * angle).cos() - 2.0 * (3.0 * angle).cos()
  point(6000.0 + 3600.0 * angle.sin().powi(3), 3200.0 - 195.0 * rise)
}
