// The keyboard's shortcuts, and the keys that stand in for a pointer on the sheet.
import widgets/shortcuts { Command }
import ../rules/sheet { Point, height, point, width }
import ./history
import ./tools

type Shortcut = back | forward | abandon

var listener = shortcuts.Listener()

live commands = [
  Command { id: Shortcut.back, label: "Undo", keys: "mod+z" },
  Command { id: Shortcut.forward, label: "Redo", keys: "mod+shift+z" },
  Command { id: Shortcut.abandon, label: "Abandon the stroke", keys: "escape" },
].filter(command => (command.id == :abandon) == tools.is_pressed)

pub fn run_shortcut(event: KeyEvent) {
  shortcut = @listener.press(event, @commands) else return
  match shortcut {
    :back => history.step_back()
    :forward => history.step_forward()
    :abandon => tools.cancel()
  }
}

// The arrows go by the screen, so they allow for the quarter turn of an upright sheet.
pub fn steer(event: KeyEvent, is_upright: Bool) {
  right = if is_upright { point(0.0, -1.0) } else { point(1.0, 0.0) }
  down = if is_upright { point(1.0, 0.0) } else { point(0.0, 1.0) }
  match event.key {
    "ArrowLeft" => nudge(-right)
    "ArrowRight" => nudge(right)
    "ArrowUp" => nudge(-down)
    "ArrowDown" => nudge(down)
    " " if event.repeat => {}
    " " if tools.is_pressed => tools.release(:keyboard)
    " " => tools.press(:keyboard, tools.pointer)
    else => return
  }

  event.prevent_default()
}

fn nudge(direction: Point) {
  moved = tools.pointer + direction * 200.0
  tools.move_to(:keyboard, moved.max(point(0.0, 0.0)).min(point(F64(width), F64(height))))
}
