// The sheet on the desk. It passes the pointer on to the tools, in the sheet's own coordinates.
import ../rules/sheet { Point }
import ../state/hunt
import ../state/keys
import ../state/screen
import ../state/tools
import ../state/workshop
import ./belts
import ./gears
import ./underside

fn locate(event: PointerEvent) -> Point {
  screen.orientation.sheet_place(event.x / event.width, event.y / event.height)
}

pub view Board() {
  live seen = screen.orientation.size()

  <div class="desk">
    <div
      class="paper"
      class.upright={screen.orientation == :upright}
      class.unlit={hunt.pulled.has(:lamp) and not hunt.is_solved}
    >
      <svg
        id="sheet"
        class.on-plug={hunt.plug_at(tools.pointer) is not none}
        class="tool-{tools.tool.name}"
        viewBox="0 0 {@seen.0} {@seen.1}"
        role="application"
        aria-label="The sheet. The arrow keys move the tool, and Space presses or lifts it."
        tabindex="0"
        on.keydown={keys.steer(event)}
        on.pointerdown={if event.button == 0 { tools.press(:pointing(event.id), locate(event)) }}
        on.pointermove={tools.move_to(:pointing(event.id), locate(event))}
        on.pointerup={tools.release(:pointing(event.id))}
        on.pointercancel={if tools.is_held_by(:pointing(event.id)) { tools.cancel() }}
      >
        <g transform={screen.orientation.transform()}>
          <gears.Gears/>
          if tools.tool == :pen and tools.is_pressed { <gears.Sketch/> }
          if tools.belt_start is some(start) { <belts.Dragged start={start}/> }
          if hunt.is_solved or tools.tool == :cord {
            <underside.Confession/>
          } else if tools.tool == :lens {
            <underside.Lens/>
          }
          <circle class="cursor" cx={tools.pointer.x} cy={tools.pointer.y} r="60"/>
        </g>
      </svg>
      if hunt.is_solved { <p class="stamp">"Not perpetual"</p> }
    </div>
    <Caption/>
  </div>
}

// A label below the sheet, where no gear or plug can be.
view Caption() {
  live all = workshop.machine.gears

  <p class="caption">
    <b>"Fig. 1. Perpetual motion. "</b>
    "{@all.size.with_noun("gear", "gears")}, {@all.sum(gear => Int(gear.wheel.teeth))} teeth, "
    if hunt.is_solved { "one cord." } else { "no cord whatsoever." }
  </p>
}
