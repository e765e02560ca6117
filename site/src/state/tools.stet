// What pressing, moving and letting go on the sheet do, with each tool.
import ../rules/sheet { Point }
import ./drive
import ./workshop

pub table Tool | label: Str {
  pen          | "Draw"
  hand         | "Turn"
}

pub var tool = Tool.pen
pub var pointer = sheet.point(F64(sheet.width / 2), F64(sheet.height / 2))

// Where the pointer has been since it was pressed. It's empty between gestures.
pub var trail: List<Point> = []

pub live is_pressed = not @trail.is_empty()

pub fn choose(chosen: Tool) {
  cancel()
  @tool = chosen
}

pub fn press(point: Point) {
  if @tool == :hand { drive.grab(point) }
  @trail = [point]
  @pointer = point
}

pub fn move_to(point: Point) {
  if @is_pressed { @trail.push(point) }
  drive.crank(@pointer, point)
  @pointer = point
}

pub fn release() {
  if not @is_pressed { return }
  match @tool {
    :pen => workshop.draw(@trail)
    :hand => {}
  }

  cancel()
}

pub fn cancel() {
  @trail = []
  drive.let_go()
}
