// Fills a line with gears. It walks along the line, passes over the gears that are there already,
// grows a chain wherever it comes to open paper, and joins that to whatever it runs into.
import ./bridge
import ./chain { Stage }
import ./gap { Gap, gap_between }
import ./machine { Machine }
import ./meeting { Meeting }
import ./sheet { Point }
import ./stroke { Stroke }
import ./wheel { Wheel, clearance, min_teeth, radius_per_tooth, tooth_reach }

// Paper is open if no teeth are this near, since the smallest gear then fits.
const elbow_room = F64(min_teeth * radius_per_tooth + tooth_reach + clearance)

// A line that starts or stops this near a gear was meant to touch it.
const snap = 420.0

// A line that's under way reaches a little farther for a gear, rather than start another train.
const long_snap = 500.0

// A chain that can't be joined stops this far short, so that it doesn't look meshed, unless that
// would leave the line bare.
const least_gap = 140.0

pub data Packed { machine: Machine, meetings: List<Meeting> = [] }

type Packer {
  stroke: Stroke,
  machine: Machine,
  is_sketching: Bool = false,
  // How far along the stroke the walk has come.
  at: Size = 0,
  // The latest chain, or just the old gear that the line last passed over. The last stage has the
  // machine as it is now.
  stages: List<Stage> = [],
  joins: List<Meeting> = [],
  gaps: List<Gap> = [],
}

pub fn pack(take machine: Machine, trail: [Point]) -> Packed {
  var packer = Packer { stroke: Stroke.for_gears(trail), machine }
  packer.walk()
  marks = packer.gaps.filter_map(gap => gap.mark(packer.machine))
  Packed { machine: packer.machine, meetings: packer.joins + marks.map(mark => Meeting.gap(mark)) }
}

// Roughly the wheels that `pack` would add. It skips the slow search for joins, so that it can keep
// up with a moving pen.
pub fn sketch(machine: Machine, trail: [Point]) -> List<Wheel> {
  var packer = Packer { stroke: Stroke.for_gears(trail), machine, is_sketching: true }
  packer.walk()
  packer.machine.gears[machine.gears.size..].map(gear => gear.wheel)
}

fn Packer.walk(edit self) {
  while @at < @stroke.points.size {
    @step()
    @at += 1
  }
}

fn Packer.step(edit self) {
  point = @stroke.points[@at]
  if @has_loose_end() and @stranger_near(point) is some(gear) {
    @meet(gear)
  } else if @machine.gears_near(point, elbow_room).first() is some(gear) {
    @pass_by(gear, point)
  } else if sheet.has(point) or not @machine.gears_near(point, long_snap).is_empty() {
    @grow_chain()
  } else {
    // Well off the sheet the chain ends, so there's nothing to join where the line comes back.
    @stages = []
  }
}

// Whether the chain ends in a gear that's meshed on one side only, or not at all.
fn Packer.has_loose_end(self) -> Bool {
  @stages.size > 1 or (@stages is [only] and @machine.neighbors(only.tip).is_empty())
}

// Whether no meshes lead from the chain to this gear, though a belt may.
fn Packer.is_foreign(self, gear: Size) -> Bool {
  @stages.last() is some(last) and @machine.gears[last.tip].cluster != @machine.gears[gear].cluster
}

// Whether joining the chain to this gear would be a new connection.
fn Packer.is_stranger(self, gear: Size) -> Bool {
  @stages.last() is some(last) and not last.is_close_kin(gear)
}

fn Packer.stranger_near(self, point: Point) -> Size? {
  @machine.gears_near(point, snap).first_where(gear => @is_stranger(gear))
}

fn Packer.pass_by(edit self, gear: Size, point: Point) {
  is_inside = @machine.gear_at(point) == gear
  has_left_tip = is_inside and @stages.last()?.tip != gear
  if @is_stranger(gear) {
    if is_inside { @meet(gear) }
  } else if has_left_tip or not @has_loose_end() {
    @stages = [Stage { machine: @machine, tip: gear, at: @at }]
  }
}

// Joins the chain to this gear or one of its neighbors, and goes on from there.
fn Packer.meet(edit self, target: Size) {
  @at = @stroke.approach(@at, @machine.gears[target].wheel.center())
  var tip = target
  if not @is_sketching and bridge.build(@stages, target, @stroke, @at) is some(built) {
    @machine = built.machine
    @joins.push(built.meeting)

    // If the target is off to one side, the line is now on the join itself.
    if @machine.gear_at(@stroke.points[@at]) is some(gear)
        and gear >= @stages[0].machine.gears.size {
      tip = gear
    }
  } else {
    @leave_gap(target)
  }

  @stages = [Stage { machine: @machine, tip, at: @at }]
}

fn Packer.leave_gap(edit self, target: Size) {
  beyond = copy @machine.gears[target].wheel
  while @stages.size > 1 and gap_between(@stages[@stages.size - 1].wheel(), beyond) < least_gap {
    shorter = copy @stages[@stages.size - 2]
    if bridge.leaves_bare(shorter.machine, @stroke.part(shorter.at, @at)) { break }
    _ = @stages.pop()
    @machine = shorter.machine

    // What's left of a tiny loop is just a bend.
    if not @is_stranger(target) { return }
  }

  @gaps.push(Gap(@machine, @stages[@stages.size - 1].tip, target))
}

fn Packer.grow_chain(edit self) {
  var stages = @first_stages()
  if stages.is_empty() { return }

  // The line can't go on from another cluster until it has been joined to that.
  if stages is [root, _] and @is_foreign(root.tip) {
    @meet(root.tip)
    return
  }

  while stages[stages.size - 1].next(@stroke) is some(stage) { stages.push(stage) }
  @machine = stages[stages.size - 1].machine
  @at = stages[stages.size - 1].at
  @stages = stages
}

// A chain starts from an old gear if there's one nearby, and that gear is then its first stage.
fn Packer.first_stages(self) -> List<Stage> {
  nearby =
    @machine.gears_near(@stroke.points[@at], if @stages.is_empty() { snap } else { long_snap })
  for tip in nearby {
    root = Stage { machine: @machine, tip, at: @at }
    if root.sprout(@stroke) is some(stage) { return [root, stage] }
  }

  if nearby.is_empty() and chain.plant(@machine, @stroke, @at) is some(stage) { return [stage] }
  []
}
