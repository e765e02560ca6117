// New, which replaces your sheet. The claim that it asks first is in app.stet.
import ../rules/samples
import ../rules/start { Start }
import ./history
import ./own_sheet
import ./tools
import ./visit
import ./workshop

pub fn has_own_drawing() -> Bool {
  // A tab that was asleep may have missed a drawing that another one saved.
  own_sheet.read_again()
  not samples.is_sample(if visit.is_visiting { own_sheet.load().machine } else { workshop.machine })
}

pub fn replace_sheet(start: Start) {
  tools.choose(:pen)
  next = start.invention(workshop.new_seed())
  if visit.is_visiting { visit.end_with(next) } else { history.change(next) }
}
