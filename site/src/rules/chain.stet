// Lays gears along a stroke, each meshed with the one before, for as long as they fit.
import ./machine { Machine }
import ./sheet { Point, bearing, distance, polar }
import ./stroke { Stroke }
import ./wheel { Teeth, Wheel, are_meshed, max_teeth, mesh_distance, min_teeth, radius_per_tooth }

// The machine at one stage of a chain's growth, which is kept so that gears can be taken back. Its
// gear `tip` is the chain's latest, and sits by the stroke's point `at`.
pub data Stage { machine: Machine, tip: Size, at: Size }

pub fn Stage.wheel(self) -> Wheel { @machine.gears[@tip].wheel }

// Whether a gear is the tip, meshes with it, or has a neighbor in common with it.
pub fn Stage.is_close_kin(self, gear: Size) -> Bool {
  gear == @tip or @machine.neighbors(@tip).any(next => {
    next == gear or are_meshed(@machine.gears[next].wheel, @machine.gears[gear].wheel)
  })
}

// Gears of one size would all turn alike, so successive ones give up this share of their room.
const percent_smaller = [0, 30, 8, 22, 0, 35, 15]

// The angles by which a gear may leave the line, to get out from between two old gears.
const swings = [0.0, 0.2, -0.2, 0.4, -0.4, 0.7, -0.7]

// Starts a chain on open paper. Its first gear leaves room for a second, or else is the smallest.
pub fn plant(machine: Machine, stroke: Stroke, at: Size) -> Stage? {
  for teeth in reverse min_teeth..=stroke.room[at] {
    stage = stage_at(machine, stroke.points[at], teeth, at) else continue
    if teeth == min_teeth or stage.next(stroke) is not none { return stage }
  }

  none
}

// Starts a chain from a gear that's already there.
pub fn Stage.sprout(self, stroke: Stroke, largest: Teeth = max_teeth) -> Stage? {
  for swing in swings {
    if @next(stroke, swing: swing, largest: largest) is some(stage) { return stage }
  }

  none
}

// Adds the largest gear that suits the line ahead, and that the machine accepts.
pub fn Stage.next(self, stroke: Stroke, swing: F64 = 0.0, largest: Teeth = max_teeth) -> Stage? {
  axle = @wheel().center()
  edge = stroke.leaves_circle(@at, axle, mesh_distance(@wheel().teeth, min_teeth))
  percent = 100 - percent_smaller[@machine.gears.size % percent_smaller.size]
  for teeth in reverse min_teeth..=largest {
    at = @seat(stroke, teeth) else continue
    room = stroke.least_room(edge else at, at)
    if teeth > max(min_teeth, room * percent / 100) { continue }
    offset = polar(mesh_distance(@wheel().teeth, teeth), bearing(axle, stroke.points[at]) + swing)
    if stage_at(@machine, axle + offset, teeth, at) is some(stage) { return stage }
  }

  none
}

// The chain that follows from this stage up to the point `until`, with no gear over `largest`.
pub fn Stage.relaid(self, stroke: Stroke, until: Size, largest: Teeth) -> List<Stage> {
  var stages: List<Stage> = [self]
  while stages[stages.size - 1].sprout(stroke, largest: largest) is some(stage)
      and stage.at < until {
    stages.push(stage)
  }

  stages
}

// Where on the line the next gear's axle would be. It may be a little past the end.
fn Stage.seat(self, stroke: Stroke, teeth: Teeth) -> Size? {
  axle = @wheel().center()
  needed = mesh_distance(@wheel().teeth, teeth)
  if stroke.leaves_circle(@at, axle, needed) is some(at) { return at }
  end = stroke.points.size - 1
  overhang = needed - distance(axle, stroke.points[end])
  if @at < end and overhang <= F64(min_teeth * radius_per_tooth) { end } else { none }
}

fn stage_at(machine: Machine, center: Point, teeth: Teeth, at: Size) -> Stage? {
  grown = machine.plus_wheel(try Wheel.at(center, teeth)) catch _ { return none }
  Stage { machine: grown, tip: machine.gears.size, at }
}
