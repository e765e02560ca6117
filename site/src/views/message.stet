// A line that says what has just happened, or what to try next.
import ../rules/cords { Appliance }
import ../rules/packing { Meeting }
import ../state/hunt
import ../state/tools
import ../state/workshop

pub view Message() {
  <div class="message">
    <p role="status">{advice()}</p>
    if hunt.is_solved {
      <button class="primary" on.click={workshop.hide_cord()}>"Hide it again"</button>
    }
  </div>
}

fn advice() -> Text {
  if workshop.machine.gears.is_empty() {
    return "The sheet is blank. Draw any line, and it fills with gears."
  }

  if hunt.is_solved {
    return "You found the plug in {hunt.pulled.size.with_noun("try", "tries")}!"
  }

  news = pen_advice(workshop.meetings, workshop.found_no_room, workshop.idle_count)
  match tools.tool {
    :pen => news
    :eraser if workshop.idle_count > 0 => news
    :eraser => "Click a gear or rub over several to take them out."
    :cord => "No peeking, friends. Click the gear that the cord should drive."
    :hand if workshop.is_visiting => "They say it runs forever. Turn any gear, or hunt for a plug."
    :hand => "Take hold of any gear, and wind it round."
    :lens => hunt_advice(hunt.pulled.last())
  }
}

fn pen_advice(meetings: [Meeting], found_no_room: Bool, idle_count: Int) -> Text {
  if meetings.any(meeting => meeting is :gap(_)) {
    return "No gears would fit and turn at the red mark, so there's a gap."
  }

  if found_no_room { return "There's no room for another gear along that line." }
  var news = List<Text>()
  if meetings.has(:recounted) {
    news.push("An odd number of gears would have jammed that loop, so it got an even number.")
  }

  if idle_count > 0 {
    news.push("{idle_count.with_noun("gear is", "gears are")} standing still.")
    news.push("Draw a line from there to a moving gear.")
  }

  if news.is_empty() {
    return "Draw any line, and it fills with gears. Touch an old line to mesh with it."
  }

  news.join(" ")
}

table hunt_advice(last_pulled: Appliance?) -> Str {
  some(:lamp)   => "That was the lamp. The machine ticks on in the gloom."
  some(:kettle) => "That was the kettle. No tea, and the machine is still running."
  some(:radio)  => "That was the radio. Now you can hear the gears gloating."
  else          => "Look under the paper. Follow the cord that starts at a gear, and click its plug."
}
