// What pressing, moving and letting go on the sheet do, with each tool.
import ../rules/sheet { Point, distance }
import ./drive
import ./hunt
import ./workshop

const click_slop = 200.0

pub table Tool | label: Str {
  pen          | "Draw"
  hand         | "Turn"
  lens         | "Hunt"
}

pub var tool = Tool.pen
pub var pointer = sheet.point(F64(sheet.width / 2), F64(sheet.height / 2))

// Where the pointer has been since it was pressed. It's empty between gestures.
pub var trail: List<Point> = []

// Whether the press was inside the lens. A tap elsewhere only brings the lens there.
var is_aimed = false

pub live is_pressed = not @trail.is_empty()

pub fn choose(chosen: Tool) {
  cancel()
  @tool = chosen
}

pub fn press(point: Point) {
  if @tool == :hand { drive.grab(point) }
  @is_aimed = distance(@pointer, point) < hunt.lens_radius
  @trail = [point]
  @pointer = point
}

pub fn move_to(point: Point) {
  if @is_pressed { @trail.push(point) }
  drive.crank(@pointer, point)
  @pointer = point
}

pub fn release() {
  if not @is_pressed { return }
  match @tool {
    :pen => workshop.draw(@trail)
    :hand => {}
    :lens => if @is_aimed and distance(@trail[0], @pointer) < click_slop { hunt.pull(@pointer) }
  }

  cancel()
}

pub fn cancel() {
  @trail = []
  drive.let_go()
}
