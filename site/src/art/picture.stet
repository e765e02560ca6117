// The moving picture that's saved: an SVG file that turns by itself, with no script.
import ../rules/cords
import ../rules/gear { Gear }
import ../rules/invention { Invention }
import ../rules/motion { cruise }
import ../rules/sheet { height, width }
import ../rules/wheel { are_meshed }
import ./shapes { ink, steel }

// How much of the desk shows round the paper.
const margin = 200

// Only numbers and the page's own constants go into the file, so nothing needs escaping.
pub fn svg(invention: Invention) -> Text {
  gears = invention.machine.gears.map(gear => cog(gear, invention.driven_gear()))
  (across, down) = (width + 2 * margin, height + 2 * margin)
  """
    <svg xmlns="http://www.w3.org/2000/svg" viewBox="{-margin} {-margin} {across} {down}"
      stroke-linecap="round" stroke-linejoin="round" fill-rule="evenodd">
    <title>Perpetual motion</title>
    <rect x="{-margin}" y="{-margin}" width="{across}" height="{down}" fill="#4a3423"/>
    <path d="{stray_cord(invention)}" stroke="#1d1611" stroke-width="46"/>
    <rect width="{width}" height="{height}" rx="30" fill="#f8efd9"/>
    <path d="{shapes.frame(invention.machine)}" stroke="#b2a288" stroke-width="64"/>
    {gears.join("\n")}
    </svg>
    """
}

// The paper covers all of this but the bit that crosses the desk.
fn stray_cord(invention: Invention) -> Text {
  cord = cords.lay(invention).first_where(laid => laid.appliance == :motor) else return ""
  shapes.line([cord.plug(), cord.plug() + cord.outward * F64(width)])
}

fn cog(gear: Gear, driven: Gear?) -> Text {
  wheel = gear.wheel
  animation = animation_of(gear, driven).map(spinning) else ""
  """
    <g transform="translate({wheel.x} {wheel.y})" stroke="{ink}" stroke-width="11">
    <path d="{shapes.body(wheel.teeth)}" fill="{shapes.metal(wheel)}"
      transform="rotate({gear.degrees(0)})">{animation}</path>
    <circle r="{shapes.hub_radius(wheel.teeth)}" fill="{steel}"/><circle r="9" fill="{ink}"/>
    </g>
    """
}

// A gear turns clockwise by `degrees` in `milliseconds`, again and again.
data Animation { degrees: Int, milliseconds: Int }

// Only the driven train turns. As on the screen, the motor turns its own gear clockwise.
fn animation_of(gear: Gear, driven: Gear?) -> Animation? {
  claim (result is none) == (driven?.train != gear.train)

  // A tooth takes a whole number of milliseconds to pass, so the ratios are exact here too.
  claim if result is some(animation) {
    animation.milliseconds * cruise == 1_000_000 * gear.wheel.teeth
  }

  motor = try driven
  if gear.train != motor.train { return none }
  Animation {
    degrees: if gear.spin == motor.spin { 360 } else { -360 },
    milliseconds: gear.ticks_per_turn() * 1000 / cruise,
  }
}

// Meshed gears both stand still, or make whole turns opposite ways in times that are in the exact
// ratio of their tooth counts.
pub proof fn meshed_gears_are_animated_in_step(invention: Invention, i: Size, j: Size) {
  require i < invention.machine.gears.size, j < invention.machine.gears.size
  require are_meshed(invention.machine.gears[i].wheel, invention.machine.gears[j].wheel)

  spec a = invention.machine.gears[i]
  spec b = invention.machine.gears[j]
  claim match (animation_of(a, invention.driven_gear()), animation_of(b, invention.driven_gear())) {
    (none, none) => true
    (some(first), some(second)) => first.degrees.abs() == 360
      and second.degrees == -first.degrees
      and first.milliseconds * b.wheel.teeth == second.milliseconds * a.wheel.teeth
    else => false
  }
}

fn spinning(animation: Animation) -> Text {
  """
    <animateTransform attributeName="transform" type="rotate" additive="sum" from="0"
      to="{animation.degrees}" dur="{animation.milliseconds}ms" repeatCount="indefinite"/>
    """
}
