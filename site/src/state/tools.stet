// What pressing, moving and letting go on the sheet do, with each tool.
import ../rules/belt { Belt }
import ../rules/eraser
import ../rules/sheet { Point, distance }
import ../rules/wheel { Wheel }
import ./drive
import ./edits
import ./hunt
import ./news
import ./visit
import ./workshop

const click_slop = 200.0

pub table Tool | label: Str {
  pen          | "Draw"
  belt         | "Belt"
  eraser       | "Erase"
  cord         | "Wire"
  hand         | "Turn"
  lens         | "Hunt"
}

pub type Input = keyboard | pointing(id: Int)

pub var tool = Tool.pen
pub var pointer = sheet.point(F64(sheet.width / 2), F64(sheet.height / 2))

// Where the pointer has been since it was pressed. It's empty between gestures.
pub var trail: List<Point> = []

// What began the gesture. Nothing else moves the tool until that's over.
var holder = Input.keyboard

// Whether the press was inside the lens. A tap elsewhere only brings the lens there.
var is_aimed = false

pub live is_pressed = not @trail.is_empty()

// The wheels that a belt is being dragged from and to.
pub live belt_start = if @tool == :belt and @is_pressed { wheel_at(@trail[0]) } else { none }
pub live belt_end = if @belt_start is none { none } else { wheel_at(@pointer) }

// The gears and belts that the eraser has passed over, which go when it's lifted.
pub live doomed = if @tool == :eraser {
  eraser.gears_under(workshop.machine, @trail)
} else {
  Set<Size>()
}

pub live doomed_belts = if @tool == :eraser {
  eraser.belts_under(workshop.machine, @trail, @doomed)
} else {
  List<Belt>()
}

// A friend can't change the machine, or look up its secret.
pub live offered = Tool.all.filter(each => not visit.is_visiting or each is :hand | :lens)

tested claim @offered.has(@tool)

fn wheel_at(point: Point) -> Wheel? {
  workshop.machine.gears[try workshop.machine.gear_at(point)].wheel
}

pub fn choose(chosen: Tool) {
  cancel()
  @tool = chosen
}

pub fn is_held_by(input: Input) -> Bool { @is_pressed and @holder == input }

pub fn press(input: Input, point: Point) {
  // No key is down while the keyboard holds the tool, so it may have been forgotten.
  release(:keyboard)
  if @is_pressed { return }
  @holder = input
  if @tool == :hand { drive.grab(point) }
  @is_aimed = distance(@pointer, point) < hunt.lens_radius
  @trail = [point]
  @pointer = point
}

pub fn move_to(input: Input, point: Point) {
  if @is_pressed {
    if input != @holder { return }
    @trail.push(point)
  }

  drive.crank(@pointer, point)
  @pointer = point
}

pub fn release(input: Input) {
  if not is_held_by(input) { return }
  news.go_stale()
  match @tool {
    :pen => edits.draw(@trail)
    :belt => if (@belt_start, @belt_end) is (some(from), some(to)) { edits.drag_belt(from, to) }
    :eraser => edits.erase(@doomed, @doomed_belts)
    :cord => if workshop.machine.gear_at(@pointer) is some(gear) { edits.wire(gear) }
    :hand => {}
    :lens => if @is_aimed and distance(@trail[0], @pointer) < click_slop { hunt.pull(@pointer) }
  }

  lift()
}

// Abandons any gesture that's under way.
pub fn cancel() {
  news.go_stale()
  lift()
}

fn lift() {
  @trail = []
  drive.let_go()
}
