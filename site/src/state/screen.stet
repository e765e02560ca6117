// The shape of the window.
import ../art/orientation { Orientation }

// In a tall window the sheet stands upright, so that it can fill a phone's screen.
pub var orientation = Orientation.wide

task follow_orientation {
  loop {
    @orientation = if Window.matches_media("(orientation: portrait)") { :upright } else { :wide }
    await Window.wait_for(["resize"])
  }
}
