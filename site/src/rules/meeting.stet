// What came of a line running into a gear.
import ./sheet { Point }

pub type Meeting =
  // It was joined to the gear, which closed no loop.
  | linked
  // The join closed a loop.
  | closed
  // The join closed a loop, but a better fit would have jammed it, so it has another count.
  | recounted
  // It couldn't be joined, and a red mark goes here.
  | gap(Point)
