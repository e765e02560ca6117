// Follows the address, which says whether the desk has a friend's machine or your own sheet.
import router
import widgets/toasts
import ../rules/invention { Invention }
import ../rules/patent
import ./history
import ./own_sheet
import ./tools
import ./workshop

// The friend's machine, as its link has it.
pub var visited: Invention? = none
pub live is_visiting = @visited is not none

// The fragment of the address that the page has acted on, so that it doesn't open that again.
var settled_fragment: Text? = none

task follow_address {
  restart on router.fragment()

  if router.fragment() != @settled_fragment { open(router.fragment()) }
}

// Another tab has saved a sheet, which a visit goes on hiding.
internal fn follow_other_tab() {
  if not @is_visiting { open(router.fragment()) }
}

// Shows the machine that's in the address, or else the one that's saved.
fn open(fragment: Str) {
  // What a link shows depends on nothing that's saved, or was done before.
  claim if patent.from_link(fragment) is some(original) {
    workshop.invention == original and @visited == original
  }

  shared = patent.from_link(fragment)
  if shared is none and not fragment.is_empty() {
    toasts.show("That link is damaged, so here's your own sheet.", kind: :warning)
  }

  if shared is none and own_sheet.is_unreadable {
    toasts.show("Your saved sheet can't be read, so here's a sample.", kind: :warning)
  }

  settle_at(fragment, shared)
  tools.choose(if @is_visiting { :hand } else { :pen })
  workshop.show(shared else own_sheet.load())
}

// Begins afresh at an address, with nothing to undo. follow_address then leaves that address alone.
fn settle_at(fragment: Str, shared: Invention?) {
  @settled_fragment = fragment
  @visited = shared
  history.forget()
}

pub fn go_home() { router.push("/") }

// Ends the visit with `next` in the saved sheet's place, so that sheet is where Undo leads.
internal fn end_with(next: Invention) {
  if own_sheet.is_unreadable {
    toasts.show("Your saved sheet can't be read, so Undo gives a sample.", kind: :warning)
  }

  // Having settled at home first, the page doesn't open it on getting there, and lose this step.
  settle_at("", none)
  history.add_step(own_sheet.load(), next)
  go_home()
}
