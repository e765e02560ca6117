// The keyboard's shortcuts, and the keys that stand in for a pointer on the sheet.
import widgets/shortcuts { Command }
import ../rules/sheet { Point, height, point, width }
import ./history
import ./screen
import ./tools

type Shortcut = back | forward | abandon

var listener = shortcuts.Listener()

live commands = [
  Command { id: Shortcut.back, label: "Undo", keys: "mod+z" },
  Command { id: Shortcut.forward, label: "Redo", keys: "mod+shift+z" },
  Command { id: Shortcut.abandon, label: "Abandon the stroke", keys: "escape" },
].filter(command => (command.id == :abandon) == tools.is_pressed)

pub fn run_shortcut(event: KeyEvent) {
  shortcut = @listener.press(event, @commands) else return
  match shortcut {
    :back => history.step_back()
    :forward => history.step_forward()
    :abandon => tools.cancel()
  }
}

pub fn steer(event: KeyEvent) {
  match event.key {
    "ArrowLeft" => nudge(point(-1.0, 0.0))
    "ArrowRight" => nudge(point(1.0, 0.0))
    "ArrowUp" => nudge(point(0.0, -1.0))
    "ArrowDown" => nudge(point(0.0, 1.0))
    " " if event.repeat => {}
    " " if tools.is_pressed => tools.release(:keyboard)
    " " => tools.press(:keyboard, tools.pointer)
    else => return
  }

  event.prevent_default()
}

// The arrows go by the screen, whichever way up the sheet is.
fn nudge(seen: Point) {
  moved = tools.pointer + screen.orientation.sheet_direction(seen) * 200.0
  tools.move_to(:keyboard, moved.max(point(0.0, 0.0)).min(point(F64(width), F64(height))))
}
