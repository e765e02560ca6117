// Which gears a rub of the eraser takes out.
import ./machine { Machine }
import ./sheet { Point }
import ./stroke { Stroke }

pub fn gears_under(machine: Machine, trail: [Point]) -> Set<Size> {
  claim every point in trail {
    if machine.gear_at(point) is some(gear) { result.has(gear) }
  }

  Set.of(Stroke(trail).points.filter_map(point => machine.gear_at(point)))
}
