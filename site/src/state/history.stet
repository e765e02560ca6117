// Changes to the sheet, each of which is shown, is saved, and is one step of Undo.
import extra/undo
import ../rules/invention { Invention }
import ./own_sheet
import ./visit
import ./workshop

var steps = undo.History<Invention>.new(max_steps: 200)

pub live can_undo = @steps.can_undo()
pub live can_redo = @steps.can_redo()

// If `next` is what's on the desk already, nothing happens, and any plugs stay out.
internal fn change(next: Invention) {
  if next != workshop.invention { add_step(workshop.invention, next) }
}

// Goes on to `next`, by a step that Undo takes back to `earlier`.
internal fn add_step(earlier: Invention, next: Invention) {
  @steps.record(earlier)
  show_and_save(next)
}

pub fn step_back() {
  var earlier = copy workshop.invention
  if @steps.undo(edit earlier) { show_and_save(earlier) }
}

pub fn step_forward() {
  var later = copy workshop.invention
  if @steps.redo(edit later) { show_and_save(later) }
}

internal fn forget() { @steps.clear() }

// Playing with a friend's machine never replaces the sheet that's saved.
fn show_and_save(next: Invention) {
  workshop.show(next)
  if not visit.is_visiting { own_sheet.save(next) }
}
