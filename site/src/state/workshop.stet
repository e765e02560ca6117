// The invention that's on the desk, and the changes that can be made to it.
import json
import router
import storage
import extra/undo
import widgets/toasts
import ../rules/belt { Belt }
import ../rules/belting
import ../rules/invention { Invention }
import ../rules/laws
import ../rules/machine { Machine, is_part_of }
import ../rules/packing
import ../rules/patent
import ../rules/samples { Sample }
import ../rules/sheet { Point }
import ../rules/start { Start }
import ../rules/wheel { Wheel }
import ./drive
import ./hunt
import ./news { LineNews }
import ./tools

pub var invention = Invention(Machine(), new_seed())

pub var history = undo.History<Invention>.new(max_steps: 200)

pub live machine = @invention.machine
pub live driven_train = @invention.driven_gear()?.train
pub live idle_count = @machine.gears.count(gear => gear.train != @driven_train)

// A friend's machine, as its link has it. Playing with it never replaces the one that's saved.
pub var visited: Invention? = none
pub live is_visiting = @visited is not none

// The fragment of the address that goes with what's on the desk.
var followed: Text? = none

live saved = storage.slot<Text>(
  "invention",
  "",
  from_text: read_saved,
  on.outside_change: if not @is_visiting { open(router.fragment()) },
)

// The slot keeps a copy of whatever this refuses, before it saves over that.
fn read_saved(stored: Str) -> Text? {
  text = try json.try_decode<Text>(stored)
  if patent.parse(text) is none { none } else { text }
}

task follow_address {
  restart on router.fragment()

  if router.fragment() != @followed { open(router.fragment()) }
}

// Shows the machine that's in the address, or else the one that's saved.
fn open(fragment: Str) {
  // What a link shows depends on nothing that's saved, or was done before.
  claim if patent.from_link(fragment) is some(original) {
    @invention == original and @visited == original
  }

  shared = patent.from_link(fragment)
  if shared is none and not fragment.is_empty() {
    toasts.show("That link is damaged, so here's your own sheet.", kind: :warning)
  }

  if shared is none and @saved.is_unreadable {
    toasts.show("Your saved sheet can't be read, so here's a sample.", kind: :warning)
  }

  @followed = fragment
  @visited = shared
  tools.choose(if @is_visiting { :hand } else { :pen })
  @history.clear()
  show(shared else saved_sheet())
}

fn saved_sheet() -> Invention {
  patent.parse(@saved.value) else Invention(Sample.snail.machine(), new_seed())
}

pub fn go_home() { router.push("/") }

fn new_seed() -> u16 { u16(Random.below(65536)) }

fn show(next: Invention) {
  tools.cancel()
  drive.carry(@machine, next)
  @invention = next
  news.clear()
  hunt.plug_in()
}

fn keep(next: Invention) {
  show(next)
  if not @is_visiting { @saved.set(patent.write(next)) }
}

fn change(next: Invention) {
  if next == @invention { return }
  @history.record(@invention)
  keep(next)
}

pub fn step_back() {
  var earlier = copy @invention
  if @history.undo(edit earlier) { keep(earlier) }
}

pub fn step_forward() {
  var later = copy @invention
  if @history.redo(edit later) { keep(later) }
}

pub fn draw(trail: [Point]) {
  packed = packing.pack(@machine, trail)
  found_no_room = packed.machine.gears.size == @machine.gears.size
  change(@invention.rebuilt(packed.machine))
  news.tell_of_line(LineNews { meetings: packed.meetings, found_no_room })
}

pub fn drag_belt(from: Wheel, to: Wheel) {
  belted = belting.drag(@machine, from, to)
  change(@invention.rebuilt(belted.machine))
  news.tell_of_belt(belted.outcome)
}

pub fn wire(gear: Size) { change(Invention(@machine, new_seed(), driver: gear)) }

pub fn hide_cord() { change(@invention.hidden_again(new_seed())) }

pub fn erase(doomed: Set<Size>, doomed_belts: [Belt]) {
  claim before change(next) {
    laws.starts_nothing(old @invention, next) and laws.reverses_nothing(old @invention, next)
  }

  var left = copy @machine
  for belt in doomed_belts {
    invariant is_part_of(left, @machine)

    left = left.without_belt(belt)
  }

  for index in reverse 0..left.gears.size {
    invariant is_part_of(left, @machine)

    if doomed.has(index) { left = left.without(index) }
  }

  proof laws.erasing_starts_and_reverses_nothing(@invention, left)
  change(@invention.rebuilt(left))
}

pub fn has_own_drawing() -> Bool {
  // A tab that was asleep may have missed a drawing that another one saved.
  @saved.read_again()
  not samples.is_sample(if @is_visiting { saved_sheet().machine } else { @machine })
}

pub fn start_over(start: Start) {
  tools.choose(:pen)
  next = start.invention(new_seed())
  if @is_visiting { end_visit(next) } else { change(next) }
}

// `next` takes the saved sheet's place, so that's where Undo leads.
fn end_visit(next: Invention) {
  if @saved.is_unreadable {
    toasts.show("Your saved sheet can't be read, so Undo gives a sample.", kind: :warning)
  }

  @history.clear()
  @history.record(saved_sheet())
  @visited = none
  keep(next)

  // Opening the new address would lose that step.
  @followed = ""
  go_home()
}
