// Which gears and belts a rub of the eraser takes out.
import ./belt { Belt }
import ./machine { Machine }
import ./pulley { Course }
import ./sheet { Point }
import ./stroke { evenly_spaced }

// How near a belt's straight run the eraser has to come.
const belt_reach = 150.0

pub fn gears_under(machine: Machine, trail: [Point]) -> Set<Size> {
  claim every point in trail {
    if machine.gear_at(point) is some(gear) { result.has(gear) }
  }

  Set.of(rubbed(trail).filter_map(point => machine.gear_at(point)))
}

// The belts of the gears that are `doomed`, and those that the rub comes near over bare paper.
pub fn belts_under(machine: Machine, trail: [Point], doomed: Set<Size>) -> List<Belt> {
  if machine.belts.is_empty() { return [] }
  bare = rubbed(trail).filter(point => sheet.has(point) and machine.gear_at(point) is none)
  machine.belts.filter(belt => {
    doomed.any(gear => belt.is_on(machine.gears[gear].wheel)) or comes_near(bare, belt)
  })
}

fn comes_near(points: [Point], belt: Belt) -> Bool {
  Course.of(belt).runs().any(((from, to)) => {
    points.any(point => sheet.distance_to_line(point, from, to) <= belt_reach)
  })
}

// A quick pointer is seen only now and then, so the way between counts too.
fn rubbed(trail: [Point]) -> List<Point> { trail + evenly_spaced(trail) }
