// The keyboard's shortcuts, and the keys that stand in for a pointer on the sheet.
import widgets/shortcuts { Command }
import ../rules/sheet { height, point, width }
import ./tools
import ./workshop

type Shortcut = back | forward | abandon

var listener = shortcuts.Listener()

live commands = [
  Command { id: Shortcut.back, label: "Undo", keys: "mod+z" },
  Command { id: Shortcut.forward, label: "Redo", keys: "mod+shift+z" },
  Command { id: Shortcut.abandon, label: "Abandon the stroke", keys: "escape" },
].filter(command => (command.id == :abandon) == tools.is_pressed)

pub fn run_shortcut(event: KeyEvent) {
  shortcut = @listener.press(event, @commands) else return
  match shortcut {
    :back => workshop.step_back()
    :forward => workshop.step_forward()
    :abandon => tools.cancel()
  }
}

pub fn steer(event: KeyEvent) {
  match event.key {
    "ArrowLeft" => nudge(-1.0, 0.0)
    "ArrowRight" => nudge(1.0, 0.0)
    "ArrowUp" => nudge(0.0, -1.0)
    "ArrowDown" => nudge(0.0, 1.0)
    " " if event.repeat => {}
    " " => if tools.is_pressed { tools.release() } else { tools.press(tools.pointer) }
    else => return
  }

  event.prevent_default()
}

fn nudge(across: F64, down: F64) {
  moved = tools.pointer + point(across, down) * 200.0
  tools.move_to(moved.max(point(0.0, 0.0)).min(point(F64(width), F64(height))))
}
