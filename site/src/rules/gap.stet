// Where a line couldn't get from one gear to another, and whether that gets a red mark.
import ./machine { Machine }
import ./sheet { Point, distance }
import ./wheel { Wheel }

// In meshes. A join has up to two gears of its own, and may end at a neighbor of the gear it met.
const longest_join = 4

// `detour` is the number of meshes that led between the two at the time, if that was only a few.
pub type Gap { from: Size, to: Size, middle: Point, detour: Int? }

pub fn Gap.new(machine: Machine, from: Size, to: Size) -> Gap {
  Gap {
    from,
    to,
    middle: middle_between(machine.gears[from].wheel, machine.gears[to].wheel),
    detour: meshes_between(machine, from, to, longest_join),
  }
}

// Where the mark goes once the whole line is packed, if there's to be one.
pub fn Gap.mark(self, machine: Machine) -> Point? {
  match machine.gear_at(@middle) {
    none => if @is_joined_since(machine) { none } else { @middle }
    some(across) => if @is_only_belted(machine) { beside(machine, across) } else { none }
  }
}

// Later gears of the line may have made a join just beside the gap.
fn Gap.is_joined_since(self, machine: Machine) -> Bool {
  meshes_between(machine, @from, @to, longest_join) != @detour
}

// Whether it takes a belt to get from one side to the other. The sides then turn together as if
// they had been joined, so the gap needs a mark even if a gear lies across it.
fn Gap.is_only_belted(self, machine: Machine) -> Bool {
  (from, to) = (machine.gears[@from], machine.gears[@to])
  from.train == to.train and from.cluster != to.cluster
}

// Midway between a gear and the nearest one that no meshes lead to.
fn beside(machine: Machine, index: Size) -> Point? {
  in_the_way = machine.gears[index]
  others = machine.gears.filter(gear => gear.cluster != in_the_way.cluster)
  nearest = try others.min_by(gear => gap_between(in_the_way.wheel, gear.wheel))
  middle_between(in_the_way.wheel, nearest.wheel)
}

// How much paper shows between two wheels' teeth.
pub fn gap_between(a: Wheel, b: Wheel) -> F64 { a.distance_to(b.center()) - F64(b.tip_radius()) }

fn middle_between(a: Wheel, b: Wheel) -> Point {
  to_middle = F64(a.tip_radius()) + gap_between(a, b) / 2.0
  a.center().mix(b.center(), to_middle / distance(a.center(), b.center()))
}

// How many meshes lead from one gear to another by the shortest way, unless that's over `most`.
pub fn meshes_between(machine: Machine, from: Size, to: Size, most: Int) -> Int? {
  var reached: List<Size> = [from]
  for meshes in 0..=most {
    if reached.has(to) { return meshes }
    reached = reached.flat_map(gear => machine.neighbors(gear))
  }

  none
}
