// What pressing, moving and letting go on the sheet do.
import ../rules/sheet { Point }
import ./workshop

// The line that the pen is drawing, which is empty while the pen is up.
pub var trail: List<Point> = []

pub live is_pressed = not @trail.is_empty()

pub fn press(point: Point) { @trail = [point] }

pub fn move_to(point: Point) {
  if @is_pressed { @trail.push(point) }
}

pub fn release() {
  if @is_pressed { workshop.draw(@trail) }
  cancel()
}

pub fn cancel() { @trail = [] }
