// The news of what the pen and the belt have done, and how long it lasts. views/message.stet puts
// it into words.
import ../rules/belting { Outcome }
import ../rules/meeting { Meeting }

pub data LineNews { meetings: List<Meeting> = [], found_no_room: Bool = false }

pub type Gesture = line | belt(Outcome)

// What came of the latest line. It lasts until the next line, or the next change to the sheet.
pub var line = LineNews {}

// The gesture that has just ended, if it has news. It lasts until another ends or is abandoned, a
// tool is chosen, or the sheet changes.
pub var fresh: Gesture? = none

pub fn tell_of_line(take drawn: LineNews) {
  @line = drawn
  @fresh = :line
}

pub fn tell_of_belt(outcome: Outcome) { @fresh = :belt(outcome) }

pub fn go_stale() { @fresh = none }

pub fn clear() {
  @line = LineNews {}
  @fresh = none
}
