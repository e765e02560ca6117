// Draws the machine, and the pencil sketch of the gears that a stroke is about to add.
import ../art/shapes
import ../rules/gear { Gear }
import ../rules/packing
import ../state/drive
import ../state/news
import ../state/tools
import ../state/workshop
import ./belts { Belts }

pub view Gears() {
  <path class="frame" d={shapes.frame(workshop.machine)}/>
  <g class="gears" stroke={shapes.ink}>
    for i, gear in workshop.machine.gears key gear.wheel {
      <Cog gear={gear} is_doomed={tools.doomed.has(i)}/>
    }
  </g>
  <Belts/>
  for i, meeting in news.line.meetings key i {
    if meeting is :gap(middle) {
      <circle class="gap" cx={middle.x} cy={middle.y} r="150"/>
    }
  }
}

view Cog(gear: Gear, is_doomed: Bool) {
  // As a live value, this isn't worked out again for each frame.
  live outline = shapes.body(gear.wheel.teeth)
  live has_pulley = workshop.machine.has_belt_on(gear.wheel)

  <g
    class="gear"
    class.doomed={is_doomed}
    class.idle={gear.train != workshop.driven_train}
    data-teeth={gear.wheel.teeth}
    transform="translate({gear.wheel.x} {gear.wheel.y})"
  >
    <path
      d={@outline}
      fill={shapes.metal(gear.wheel)}
      transform="rotate({drive.position.degrees(gear).to_fixed(2)})"
    />
    if @has_pulley { <Pulley gear={gear}/> }
    <circle r={shapes.hub_radius(gear.wheel.teeth)} fill={shapes.steel}/>
    <circle r="9" fill={shapes.ink}/>
  </g>
}

view Pulley(gear: Gear) {
  live outline = shapes.pulley_body(gear.wheel.teeth)

  <g class="pulley" transform="rotate({drive.position.degrees(gear).to_fixed(2)})">
    <path d={@outline} fill={shapes.steel}/>
  </g>
}

pub view Sketch() {
  live planned = packing.sketch(workshop.machine, tools.trail)

  <g class="sketch">
    for i, wheel in @planned key i {
      <circle cx={wheel.x} cy={wheel.y} r={wheel.pitch_radius()}/>
    }
  </g>
  <path class="trail" d={shapes.line(tools.trail)}/>
}
