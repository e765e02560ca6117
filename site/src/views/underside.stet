// What's under the paper: the cords, their plugs, and the lens that shows them.
import icons { Icon }
import ../art/shapes
import ../rules/cords { Appliance, Cord }
import ../state/hunt { lens_radius }
import ../state/tools

table icon_of(appliance: Appliance) -> icons.Drawing {
  :motor  => icons.zap
  :lamp   => icons.lamp_desk
  :kettle => icons.coffee
  :radio  => icons.boom_box
}

pub view Lens() {
  live place = "translate({tools.pointer.x} {tools.pointer.y})"

  <clipPath id="glass"><circle r={lens_radius} transform={@place}/></clipPath>
  <g class="x-ray" clip-path="url(#glass)">
    <circle class="glass" r={lens_radius} transform={@place}/>
    for cord in hunt.laid { <Wiring cord={cord}/> }
  </g>
  <g class="lens" transform={@place}>
    <path class="handle" d="M{lens_radius + 120.0} 0h800" transform="rotate(45)"/>
    <circle r={lens_radius}/>
  </g>
}

// The machine's own cord, in plain sight.
pub view Confession() {
  for cord in hunt.laid {
    if cord.appliance == :motor { <g class="confession"><Wiring cord={cord}/></g> }
  }
}

view Wiring(cord: Cord) {
  live start = cord.route[0]
  live heading = cord.outward.y.atan2(cord.outward.x).to_degrees()

  <g class="wiring {cord.appliance.name}" class.pulled={hunt.pulled.has(cord.appliance)}>
    <path class="cord-edge" d={shapes.line(cord.route)}/>
    <path class="cord" d={shapes.line(cord.route)}/>
    <g class="appliance" transform="translate({@start.x} {@start.y})">
      <circle r="210"/>
      <g transform="translate(-132 -132) scale(11)">
        <Icon class="emblem" name={icon_of(cord.appliance)}/>
      </g>
    </g>
    <g class="outlet" transform="translate({cord.plug().x} {cord.plug().y}) rotate({@heading})">
      <path class="prongs" d="M60 -60h150M60 60h150"/>
      <path class="plug" d="M60 -140v280h-90q-150 0 -190 -140q40 -140 190 -140z"/>
      <g class="socket">
        <path class="cord" d="M250 0h12000"/>
        <rect x="75" y="-165" width="220" height="330" rx="50"/>
      </g>
    </g>
  </g>
}
