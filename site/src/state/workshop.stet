// The invention that's on the desk.
import ../rules/invention { Invention }
import ../rules/machine { Machine }
import ./drive
import ./hunt
import ./news
import ./tools

pub var invention = Invention(Machine(), new_seed())

pub live machine = @invention.machine
pub live driven_train = @invention.driven_gear()?.train
pub live idle_count = @machine.gears.count(gear => gear.train != @driven_train)

internal fn new_seed() -> u16 { u16(Random.below(65536)) }

// Puts an invention on the desk, with its plugs in. This saves nothing, and adds no step of Undo.
// history.change does those too.
internal fn show(next: Invention) {
  tools.cancel()
  drive.carry(@machine, next)
  @invention = next
  news.clear()
  hunt.plug_in()
}
