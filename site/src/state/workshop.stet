// The invention that's on the desk, and the changes that can be made to it.
import router
import widgets/toasts
import ../rules/invention { Invention }
import ../rules/machine { Machine }
import ../rules/patent
import ../rules/samples
import ../rules/start { Start }
import ./drive
import ./history
import ./hunt
import ./news
import ./own_sheet
import ./tools

pub var invention = Invention(Machine(), new_seed())

pub live machine = @invention.machine
pub live driven_train = @invention.driven_gear()?.train
pub live idle_count = @machine.gears.count(gear => gear.train != @driven_train)

// A friend's machine, as its link has it. Playing with it never replaces the one that's saved.
pub var visited: Invention? = none
pub live is_visiting = @visited is not none

// The fragment of the address that goes with what's on the desk.
var followed: Text? = none

task follow_address {
  restart on router.fragment()

  if router.fragment() != @followed { open(router.fragment()) }
}

// Another tab has saved a sheet, which a visit goes on hiding.
internal fn follow_other_tab() {
  if not @is_visiting { open(router.fragment()) }
}

// Shows the machine that's in the address, or else the one that's saved.
fn open(fragment: Str) {
  // What a link shows depends on nothing that's saved, or was done before.
  claim if patent.from_link(fragment) is some(original) {
    @invention == original and @visited == original
  }

  shared = patent.from_link(fragment)
  if shared is none and not fragment.is_empty() {
    toasts.show("That link is damaged, so here's your own sheet.", kind: :warning)
  }

  if shared is none and own_sheet.is_unreadable {
    toasts.show("Your saved sheet can't be read, so here's a sample.", kind: :warning)
  }

  @followed = fragment
  @visited = shared
  tools.choose(if @is_visiting { :hand } else { :pen })
  history.forget()
  show(shared else own_sheet.load())
}

pub fn go_home() { router.push("/") }

internal fn new_seed() -> u16 { u16(Random.below(65536)) }

// This only shows it. history.stet also saves a change, and makes it a step of Undo.
internal fn show(next: Invention) {
  tools.cancel()
  drive.carry(@machine, next)
  @invention = next
  news.clear()
  hunt.plug_in()
}

pub fn has_own_drawing() -> Bool {
  // A tab that was asleep may have missed a drawing that another one saved.
  own_sheet.read_again()
  not samples.is_sample(if @is_visiting { own_sheet.load().machine } else { @machine })
}

pub fn start_over(start: Start) {
  tools.choose(:pen)
  next = start.invention(new_seed())
  if @is_visiting { end_visit(next) } else { history.change(next) }
}

// `next` takes the saved sheet's place, so that's where Undo leads.
fn end_visit(next: Invention) {
  if own_sheet.is_unreadable {
    toasts.show("Your saved sheet can't be read, so Undo gives a sample.", kind: :warning)
  }

  history.forget()
  @visited = none
  history.add_step(own_sheet.load(), next)

  // Opening the new address would lose that step.
  @followed = ""
  go_home()
}
