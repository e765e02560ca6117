// The invention that's on the desk, and the changes that can be made to it.
import extra/undo
import ../rules/invention { Invention }
import ../rules/machine { Machine }
import ../rules/packing { Meeting }
import ../rules/sheet { Point }
import ./drive
import ./hunt

pub var invention = Invention(Machine(), new_seed())

// What the latest stroke ran into.
pub var meetings: List<Meeting> = []

pub var history = undo.History<Invention>.new(max_steps: 200)

pub live machine = @invention.machine
pub live driven_train = @invention.driven_gear()?.train
pub live idle_count = @machine.gears.count(gear => gear.train != @driven_train)

fn new_seed() -> u16 { u16(Random.below(65536)) }

fn show(next: Invention) {
  drive.carry(@machine, next.machine)
  @invention = next
  @meetings = []
  hunt.plug_in()
}

fn change(next: Invention) {
  if next == @invention { return }
  @history.record(@invention)
  show(next)
}

pub fn step_back() {
  var earlier = copy @invention
  if @history.undo(edit earlier) { show(earlier) }
}

pub fn step_forward() {
  var later = copy @invention
  if @history.redo(edit later) { show(later) }
}

pub fn draw(trail: [Point]) {
  packed = packing.pack(@machine, trail)
  change(@invention.rebuilt(packed.machine))
  @meetings = packed.meetings
}

pub fn hide_cord(driver: Size? = none) { change(Invention(@machine, new_seed(), driver: driver)) }
