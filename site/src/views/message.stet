// A line that says what has just happened, or what to try next.
import ../rules/belting { Outcome }
import ../rules/cords { Appliance }
import ../state/edits
import ../state/hunt
import ../state/news { LineNews }
import ../state/tools
import ../state/visit
import ../state/workshop

const pen_hint = "Draw any line, and it fills with gears. Touch an old line to mesh with it."

pub view Message() {
  <div class="message">
    <p role="status">{advice()}</p>
    if hunt.is_solved {
      <button class="primary" on.click={edits.hide_cord()}>"Hide it again"</button>
    }
  </div>
}

// The first of these that has something to say wins. state/news.stet says how long news lasts.
fn advice() -> Text {
  of_blank_sheet() else of_fresh_gesture() else of_found_plug() else of_tool()
}

fn of_blank_sheet() -> Text? {
  if not workshop.machine.gears.is_empty() { return none }
  "The sheet is blank. Draw any line, and it fills with gears."
}

// A line that adds no gear, or a belt that's refused, has to be explained even with the plug out.
fn of_fresh_gesture() -> Text? {
  match try news.fresh {
    :line => sheet_news() else pen_hint
    :belt(outcome) => try belt_advice(outcome)
  }
}

fn of_found_plug() -> Text? {
  if not hunt.is_solved { return none }
  "You found the plug in {hunt.pulled.size.with_noun("try", "tries")}!"
}

fn of_tool() -> Text {
  match tools.tool {
    :pen => sheet_news() else pen_hint
    :belt => "Drag from one gear to another to belt them. Do it again to cross the belt."
    :eraser if workshop.idle_count > 0 and sheet_news() is some(said) => said
    :eraser => "Click a gear or rub over several to take them out."
    :cord => "No peeking, friends. Click the gear that the cord should drive."
    :hand if visit.is_visiting => "They say it runs forever. Turn any gear, or hunt for a plug."
    :hand => "Take hold of any gear, and wind it round."
    :lens => hunt_advice(hunt.pulled.last())
  }
}

fn sheet_news() -> Text? {
  report(news.line, workshop.idle_count, has_belts: not workshop.machine.belts.is_empty())
}

// What there is to say of the latest line, and of the gears that nothing drives.
fn report(line: LineNews, idle_count: Int, has_belts: Bool) -> Text? {
  if line.meetings.any(meeting => meeting is :gap(_)) {
    return "No gears would fit and turn at the red mark, so there's a gap."
  }

  if line.found_no_room { return "There's no room for another gear along that line." }
  var sentences = List<Text>()
  if line.meetings.has(:recounted) {
    // A loop through a belt may need an odd number.
    sentences.push(
      if has_belts {
        "That loop would have jammed, so it got a different number of gears."
      } else {
        "An odd number of gears would have jammed that loop, so it got an even number."
      }
    )
  }

  if idle_count > 0 {
    sentences.push("{idle_count.with_noun("gear is", "gears are")} standing still.")
    sentences.push("Draw a line or a belt from there to a moving gear.")
  }

  if sentences.is_empty() { none } else { sentences.join(" ") }
}

table belt_advice(outcome: Outcome) -> Str? {
  :came_crossed => "An open belt would have jammed, so this one is crossed."
  :meshed       => "Those two are meshed already."
  :full         => "A sheet holds 40 belts."
  :would_jam    => "That would jam the machine, so the belt stays as it is."
  else          => none
}

table hunt_advice(last_pulled: Appliance?) -> Str {
  some(:lamp)   => "That was the lamp. The machine ticks on in the gloom."
  some(:kettle) => "That was the kettle. No tea, and the machine is still running."
  some(:radio)  => "That was the radio. Now you can hear the gears gloating."
  else          => "Look under the paper. Follow the cord that starts at a gear, and click its plug."
}
