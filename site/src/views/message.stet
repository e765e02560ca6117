// A line that says what has just happened, or what to try next.
import ../rules/belting { Outcome }
import ../rules/cords { Appliance }
import ../rules/packing { Meeting }
import ../state/hunt
import ../state/tools
import ../state/workshop

pub view Message() {
  <div class="message">
    <p role="status">{advice()}</p>
    if hunt.is_solved {
      <button class="primary" on.click={workshop.hide_cord()}>"Hide it again"</button>
    }
  </div>
}

fn advice() -> Text {
  if workshop.machine.gears.is_empty() {
    return "The sheet is blank. Draw any line, and it fills with gears."
  }

  if belt_advice(tools.belt_news) is some(said) { return said }

  // A line that adds no gear leaves the plug out, and still has to be explained.
  if hunt.is_solved and not tools.has_just_drawn {
    return "You found the plug in {hunt.pulled.size.with_noun("try", "tries")}!"
  }

  has_belts = not workshop.machine.belts.is_empty()
  news = pen_advice(workshop.meetings, workshop.found_no_room, workshop.idle_count, has_belts)
  match tools.tool {
    :pen => news
    :belt => "Drag from one gear to another to belt them. Do it again to cross the belt."
    :eraser if workshop.idle_count > 0 => news
    :eraser => "Click a gear or rub over several to take them out."
    :cord => "No peeking, friends. Click the gear that the cord should drive."
    :hand if workshop.is_visiting => "They say it runs forever. Turn any gear, or hunt for a plug."
    :hand => "Take hold of any gear, and wind it round."
    :lens => hunt_advice(hunt.pulled.last())
  }
}

fn pen_advice(meetings: [Meeting], found_no_room: Bool, idle_count: Int, has_belts: Bool) -> Text {
  if meetings.any(meeting => meeting is :gap(_)) {
    return "No gears would fit and turn at the red mark, so there's a gap."
  }

  if found_no_room { return "There's no room for another gear along that line." }
  var news = List<Text>()
  if meetings.has(:recounted) {
    // A loop through a belt may need an odd number.
    news.push(
      if has_belts {
        "That loop would have jammed, so it got a different number of gears."
      } else {
        "An odd number of gears would have jammed that loop, so it got an even number."
      }
    )
  }

  if idle_count > 0 {
    news.push("{idle_count.with_noun("gear is", "gears are")} standing still.")
    news.push("Draw a line or a belt from there to a moving gear.")
  }

  if news.is_empty() {
    return "Draw any line, and it fills with gears. Touch an old line to mesh with it."
  }

  news.join(" ")
}

table belt_advice(news: Outcome?) -> Str? {
  some(:came_crossed) => "An open belt would have jammed, so this one is crossed."
  some(:meshed)       => "Those two are meshed already."
  some(:full)         => "A sheet holds 40 belts."
  some(:would_jam)    => "That would jam the machine, so the belt stays as it is."
  else                => none
}

table hunt_advice(last_pulled: Appliance?) -> Str {
  some(:lamp)   => "That was the lamp. The machine ticks on in the gloom."
  some(:kettle) => "That was the kettle. No tea, and the machine is still running."
  some(:radio)  => "That was the radio. Now you can hear the gears gloating."
  else          => "Look under the paper. Follow the cord that starts at a gear, and click its plug."
}
