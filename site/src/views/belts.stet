// Draws the belts, in front of the gears.
import ../art/leather { Layer }
import ../art/shapes
import ../rules/belt { Belt }
import ../rules/gear { Gear }
import ../rules/pulley { Course }
import ../rules/wheel { Wheel }
import ../state/drive
import ../state/tools
import ../state/workshop

pub view Belts() {
  <g class="belts">
    for belt in workshop.machine.belts key belt {
      <Running belt={belt} gear={workshop.machine.gears[workshop.machine.index_of(belt.from)]}/>
    }
  </g>
}

// `gear` is the one at the belt's `from` end.
view Running(belt: Belt, gear: Gear) {
  live course = Course.of(belt)

  <g
    class="belt"
    class.doomed={tools.doomed_belts.has(belt)}
    class.idle={gear.train != workshop.driven_train}
  >
    <Strap course={@course} ticks={drive.position.ticks(gear)}/>
  </g>
}

// The belt that's following a drag.
pub view Dragged(start: Wheel) {
  <g class="belt dragged">
    <Strap course={Course.pulled(start, tools.belt_end, tools.pointer)} ticks={0}/>
  </g>
}

view Strap(course: Course, ticks: Int) {
  // As live values, these aren't worked out again for each frame.
  live outline = shapes.line(course.points())
  live spacing = leather.stitch_spacing(course)

  for layer in [Layer.edge, Layer.strap] {
    <path class={layer.name} d={@outline} stroke={layer.color} stroke-width={layer.width}/>
  }
  <path
    class="stitches"
    d={@outline}
    stroke={Layer.stitches.color}
    stroke-width={Layer.stitches.width}
    stroke-dasharray={leather.dashes(@spacing)}
    stroke-dashoffset={leather.dash_offset(@spacing, ticks).to_fixed(2)}
  />
}
