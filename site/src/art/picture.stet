// The moving picture that's saved: an SVG file that turns by itself, with no script.
import ../rules/cords
import ../rules/gear { Gear }
import ../rules/invention { Invention }
import ../rules/motion { cruise }
import ../rules/sheet { height, width }
import ./shapes { ink, steel }

// How much of the desk shows round the paper.
const margin = 200

// Only numbers and the page's own constants go into the file, so nothing needs escaping.
pub fn svg(invention: Invention) -> Text {
  driven_train = invention.driven_gear()?.train
  gears = invention.machine.gears.map(gear => cog(gear, gear.train == driven_train))
  (across, down) = (width + 2 * margin, height + 2 * margin)
  """
    <svg xmlns="http://www.w3.org/2000/svg" viewBox="{-margin} {-margin} {across} {down}"
      stroke-linecap="round" stroke-linejoin="round" fill-rule="evenodd">
    <title>Perpetual motion</title>
    <rect x="{-margin}" y="{-margin}" width="{across}" height="{down}" fill="#4a3423"/>
    <path d="{stray_cord(invention)}" stroke="#1d1611" stroke-width="46"/>
    <rect width="{width}" height="{height}" rx="30" fill="#f8efd9"/>
    <path d="{shapes.frame(invention.machine)}" stroke="#b2a288" stroke-width="64"/>
    {gears.join("\n")}
    </svg>
    """
}

// The paper covers all of this but the bit that crosses the desk.
fn stray_cord(invention: Invention) -> Text {
  cord = cords.lay(invention).first_where(laid => laid.appliance == :motor) else return ""
  shapes.line([cord.plug(), cord.plug() + cord.outward * F64(width)])
}

fn cog(gear: Gear, is_driven: Bool) -> Text {
  wheel = gear.wheel
  animation = if is_driven { spinning(gear) } else { "" }
  """
    <g transform="translate({wheel.x} {wheel.y})" stroke="{ink}" stroke-width="11">
    <path d="{shapes.body(wheel.teeth)}" fill="{shapes.metal(wheel)}"
      transform="rotate({gear.degrees(0)})">{animation}</path>
    <circle r="{shapes.hub_radius(wheel.teeth)}" fill="{steel}"/><circle r="9" fill="{ink}"/>
    </g>
    """
}

// A tooth takes a whole number of milliseconds to pass, so the ratios are exact here too.
fn spinning(gear: Gear) -> Text {
  """
    <animateTransform attributeName="transform" type="rotate" additive="sum" from="0"
      to="{gear.spin.signed(360)}" dur="{gear.ticks_per_turn() * 1000 / cruise}ms" repeatCount="indefinite"/>
    """
}
