// The moving picture that's saved: an SVG file that turns by itself, with no script.
import ../rules/belt { Belt }
import ../rules/gear { Gear }
import ../rules/invention { Invention }
import ../rules/motion { cruise }
import ../rules/pulley { Course, travel_per_tick }
import ../rules/sheet { height, width }
import ../rules/wheel { are_meshed }
import ./leather { Layer }
import ./orientation { Orientation }
import ./shapes { ink, pencil, steel }

// How much of the desk shows round the paper.
const margin = 200

// How far along the sheet's bottom edge the cord comes out. No plug is ever so near a corner.
const cord_exit = 11000

// The opacity of whatever nothing drives, as on the screen.
const pale = 0.4

// Only numbers and the page's own constants go into the file, so nothing needs escaping.
pub fn svg(invention: Invention, orientation: Orientation) -> Text {
  (machine, driven) = (invention.machine, invention.driven_gear())
  gears = machine.gears.map(gear => cog(gear, machine.has_belt_on(gear.wheel), driven))
  belts = machine.belts.map(belt => strap(belt, machine.gears[machine.index_of(belt.from)], driven))
  seen = orientation.size()
  (across, down) = (seen.0 + 2 * margin, seen.1 + 2 * margin)
  """
    <svg xmlns="http://www.w3.org/2000/svg" viewBox="{-margin} {-margin} {across} {down}"
      stroke-linecap="round" stroke-linejoin="round" fill-rule="evenodd">
    <title>Perpetual motion</title>
    <rect x="{-margin}" y="{-margin}" width="{across}" height="{down}" fill="#4a3423"/>
    <g id="sheet" transform="{orientation.transform()}">
    <path d="M{cord_exit} {height}v{height}" stroke="#1d1611" stroke-width="46"/>
    <rect width="{width}" height="{height}" rx="30" fill="#f8efd9"/>
    <path d="{shapes.frame(machine)}" stroke="#b2a288" stroke-width="64"/>
    {(gears + belts).join("\n")}
    </g>
    </svg>
    """
}

// The seed alone says where the plugs are, so the picture gives none of them away.
pub proof fn the_picture_is_the_same_wherever_the_plugs_are(
  a: Invention,
  b: Invention,
  orientation: Orientation,
) {
  require a.machine == b.machine, a.driver == b.driver
  claim svg(a, orientation) == svg(b, orientation)
}

fn cog(gear: Gear, has_pulley: Bool, driven: Gear?) -> Text {
  wheel = gear.wheel
  animation = animation_of(gear, driven).map(spinning) else ""
  paint = if animation.is_empty() {
    "stroke=\"{pencil}\" fill-opacity=\"{pale}\""
  } else {
    "stroke=\"{ink}\""
  }

  var parts: List<(Text, Literal)> = [(shapes.body(wheel.teeth), shapes.metal(wheel))]
  if has_pulley { parts.push((shapes.pulley_body(wheel.teeth), steel)) }
  paths = parts.map(((outline, fill)) => {
    """
      <path d="{outline}" fill="{fill}"
        transform="rotate({gear.degrees(0)})">{animation}</path>
      """
  })

  """
    <g transform="translate({wheel.x} {wheel.y})" {paint} stroke-width="11">
    {paths.join("\n")}
    <circle r="{shapes.hub_radius(wheel.teeth)}" fill="{steel}"/><circle r="9" fill="{ink}"/>
    </g>
    """
}

// `gear` is the one at the belt's `from` end.
fn strap(belt: Belt, gear: Gear, driven: Gear?) -> Text {
  course = Course.of(belt)
  outline = shapes.line(course.points())
  animation = animation_of(gear, driven).map(turning => sliding(course, gear, turning))
  """
    <g class="belt" fill="none" opacity="{if animation is none { pale } else { 1.0 }}">
    <path d="{outline}" {stroke(:edge)}/>
    <path d="{outline}" {stroke(:strap)}/>
    <path d="{outline}" {stroke(:stitches)} stroke-dashoffset="0"
      stroke-dasharray="{leather.dashes(leather.stitch_spacing(course))}">{animation else ""}</path>
    </g>
    """
}

fn stroke(layer: Layer) -> Text { "stroke=\"{layer.color}\" stroke-width=\"{layer.width}\"" }

// A gear turns clockwise by `degrees` in `milliseconds`, again and again.
data Animation { degrees: Int, milliseconds: Int }

// Only the driven train turns. As on the screen, the motor turns its own gear clockwise.
fn animation_of(gear: Gear, driven: Gear?) -> Animation? {
  claim (result is none) == (driven?.train != gear.train)

  // A tooth takes a whole number of milliseconds to pass, so the ratios are exact here too.
  claim if result is some(animation) {
    animation.milliseconds * cruise == 1_000_000 * gear.wheel.teeth
  }

  motor = try driven
  if gear.train != motor.train { return none }
  Animation {
    degrees: if gear.spin == motor.spin { 360 } else { -360 },
    milliseconds: gear.ticks_per_turn() * 1000 / cruise,
  }
}

// Meshed gears both stand still, or make whole turns opposite ways in times that are in the exact
// ratio of their tooth counts.
pub proof fn meshed_gears_are_animated_in_step(invention: Invention, i: Size, j: Size) {
  require i < invention.machine.gears.size, j < invention.machine.gears.size
  require are_meshed(invention.machine.gears[i].wheel, invention.machine.gears[j].wheel)

  spec a = invention.machine.gears[i]
  spec b = invention.machine.gears[j]
  claim match (animation_of(a, invention.driven_gear()), animation_of(b, invention.driven_gear())) {
    (none, none) => true
    (some(first), some(second)) => first.degrees.abs() == 360
      and second.degrees == -first.degrees
      and first.milliseconds * b.wheel.teeth == second.milliseconds * a.wheel.teeth
    else => false
  }
}

// So do belted gears, but they turn the same way unless their belt is crossed.
pub proof fn belted_gears_are_animated_in_step(invention: Invention, belt: Belt, i: Size, j: Size) {
  require i < invention.machine.gears.size, j < invention.machine.gears.size
  require invention.machine.belts.has(belt)
  require invention.machine.gears[i].wheel == belt.from, invention.machine.gears[j].wheel == belt.to

  spec a = invention.machine.gears[i]
  spec b = invention.machine.gears[j]
  claim match (animation_of(a, invention.driven_gear()), animation_of(b, invention.driven_gear())) {
    (none, none) => true
    (some(first), some(second)) => first.degrees.abs() == 360
      and second.degrees == (if belt.is_crossed { -first.degrees } else { first.degrees })
      and first.milliseconds * b.wheel.teeth == second.milliseconds * a.wheel.teeth
    else => false
  }
}

fn spinning(animation: Animation) -> Text {
  """
    <animateTransform attributeName="transform" type="rotate" additive="sum" from="0"
      to="{animation.degrees}" dur="{animation.milliseconds}ms" repeatCount="indefinite"/>
    """
}

// Takes a belt's stitches once round, again and again, at the speed of the pulley on `gear`.
fn sliding(course: Course, gear: Gear, turning: Animation) -> Text {
  turns = course.length() / (F64(gear.ticks_per_turn()) * travel_per_tick)
  offset = if turning.degrees > 0 { -course.length() } else { course.length() }
  """
    <animate attributeName="stroke-dashoffset" from="0" to="{offset.to_fixed(2)}"
      dur="{(turns * F64(turning.milliseconds)).to_fixed(2)}ms" repeatCount="indefinite"/>
    """
}
