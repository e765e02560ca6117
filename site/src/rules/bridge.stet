// Joins the end of a chain to a gear in its way. The last few gears are taken back, many other ways
// to span the distance are ranked by how well they suit the line, and the machine is offered each.
import ./chain { Stage }
import ./machine { Machine }
import ./meeting { Meeting }
import ./sheet { bearing, distance, polar }
import ./stroke { Stroke }
import ./wheel { Teeth, Wheel, are_apart, are_meshed, max_teeth, mesh_distance, min_teeth }

// How many of a chain's gears may be replaced.
const most_taken_back = 2

const fallback_sizes: List<Teeth> = [14, 10, 8]

// How far from the line an axle may stray.
const most_stray = 330.0

// How far from any gear a part of the line may be left, when gears are taken back. A sharp
// corner may be 120 farther still, since the line has been smoothed.
const most_bare = 380.0

const swings = [0.0, 0.12, -0.12, 0.25, -0.25, 0.45, -0.45, 0.7, -0.7]

pub data Bridge { machine: Machine, meeting: Meeting }

// A way to go on from the chain's stage number `base`.
data Plan { base: Size, wheels: List<Wheel>, cost: F64 }

// The target is by the stroke's point `until`. The bridge may end at one of its neighbors instead.
pub fn build(stages: [Stage], target: Size, stroke: Stroke, until: Size) -> Bridge? {
  end = stages[stages.size - 1]
  recent = stages[max(0, stages.size - 1 - most_taken_back)..]
  stretch = stroke.part(recent[0].at, until)
  if best_bridge(recent, end, target, stretch) is some(bridge) { return bridge }

  // With smaller gears, there are more ways to get a count that won't jam.
  for largest in fallback_sizes {
    finer = recent[0].relaid(stroke, until, largest)
    if best_bridge(finer, end, target, stretch) is some(bridge) { return bridge }
  }

  none
}

// A bridge goes on from one of `stages`. `end` is where the chain had got to when it met the
// target.
fn best_bridge(stages: [Stage], end: Stage, target: Size, stretch: Stroke) -> Bridge? {
  targets = [target] + end.machine.neighbors(target)
  var better_would_jam = false
  for plan in plans(stages, targets, stretch).sorted_by(plan => plan.cost) {
    base = stages[plan.base].machine
    machine = extended(base, plan.wheels) catch refusal {
      if refusal == :odd_loop { better_would_jam = true }
      continue
    }

    if leaves_bare(machine, stretch) { continue }
    if not closes_loop(end, target, base, plan.wheels) {
      return Bridge { machine, meeting: :linked }
    }

    return Bridge { machine, meeting: if better_would_jam { :recounted } else { :closed } }
  }

  none
}

// Whether adding `wheels` to `base` leads the chain round to its own train, by meshes or belts.
fn closes_loop(end: Stage, target: Size, base: Machine, wheels: [Wheel]) -> Bool {
  if end.machine.gears[end.tip].train != end.machine.gears[target].train { return false }

  // The chain may have been in that train only by a gear that has been taken back. So two of the
  // new meshes also have to be with one train of what's left.
  met = wheels.flat_map(wheel => base.gears.filter(gear => are_meshed(gear.wheel, wheel)))
  Set.of(met.map(gear => gear.train)).size < met.size
}

pub fn leaves_bare(machine: Machine, stretch: Stroke) -> Bool {
  stretch.points.any(point => machine.gears_near(point, most_bare).is_empty())
}

fn extended(take machine: Machine, wheels: [Wheel]) -> Machine {
  for wheel in wheels { machine = machine.plus_wheel(wheel) }
  machine
}

fn plans(stages: [Stage], targets: [Size], stretch: Stroke) -> List<Plan> {
  var found = List<Plan>()
  var kept_cost = 0.0
  for base, stage in stages {
    kept_cost += misfit([stage.wheel()], stretch) else 0.0
    for target in targets {
      if target >= stage.machine.gears.size or stage.is_close_kin(target) { continue }

      for wheels in spans(stage.wheel(), stage.machine.gears[target].wheel) {
        cost = misfit(wheels, stretch) else continue
        found.push(Plan { base, wheels, cost: kept_cost + cost })
      }
    }
  }

  found
}

// Runs of one wheel or two that mesh with `from` at one end, and with `to` at the other.
fn spans(from: Wheel, to: Wheel) -> List<List<Wheel>> {
  var found = List<List<Wheel>>()
  for only in idlers(from, to) { found.push([only]) }
  for teeth in min_teeth..=max_teeth {
    for swing in swings {
      offset = polar(mesh_distance(from.teeth, teeth), bearing(from.center(), to.center()) + swing)
      first = Wheel.at(from.center() + offset, teeth) else continue
      for second in idlers(first, to) {
        if are_apart(from, second) { found.push([first, second]) }
      }
    }
  }

  found
}

// The wheels that mesh with both of two others. Each axle is the third corner of a triangle whose
// sides are all known.
fn idlers(a: Wheel, b: Wheel) -> List<Wheel> {
  if not are_apart(a, b) { return [] }
  apart = distance(a.center(), b.center())
  toward = (b.center() - a.center()) / apart
  var found = List<Wheel>()
  for teeth in min_teeth..=max_teeth {
    (from_a, from_b) = (mesh_distance(a.teeth, teeth), mesh_distance(b.teeth, teeth))
    if from_a + from_b < apart { continue }
    along = (from_a * from_a - from_b * from_b + apart * apart) / (2.0 * apart)
    aside = toward.perpendicular() * (from_a * from_a - along * along).sqrt()
    foot = a.center() + toward * along
    found.extend([foot + aside, foot - aside].filter_map(center => Wheel.at(center, teeth)))
  }

  found
}

// How badly some wheels suit the line, in place and in size, or none if one strays too far.
fn misfit(wheels: [Wheel], stretch: Stroke) -> F64? {
  var total = 0.0
  for wheel in reverse wheels {
    at = stretch.nearest(wheel.center())
    stray = distance(stretch.points[at], wheel.center())
    if stray > most_stray { return none }
    total += (stray / 150.0).powi(2) + (F64(wheel.teeth) / F64(stretch.room[at])).ln().powi(2)
  }

  total
}
