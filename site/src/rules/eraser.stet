// Which gears a rub of the eraser takes out.
import ./machine { Machine }
import ./sheet { Point }
import ./stroke { evenly_spaced }

pub fn gears_under(machine: Machine, trail: [Point]) -> Set<Size> {
  claim every point in trail {
    if machine.gear_at(point) is some(gear) { result.has(gear) }
  }

  // A quick pointer is seen only now and then, so the way between counts too.
  Set.of((trail + evenly_spaced(trail)).filter_map(point => machine.gear_at(point)))
}
