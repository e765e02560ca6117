// An invention as a short text, for a link or for the browser's storage.
import codec
import ./gear { Gear, Phase }
import ./invention { Invention }
import ./machine { Machine }
import ./wheel { Across, Down, Teeth, Wheel }

const version = 1
const header_size = 5
const gear_size = 8

// That's more than a sheet can hold. It keeps a forged link from tying up the page.
const most_gears = 1000

pub fn write(invention: Invention) -> Text {
  var bytes: List<u8> = [version]
  bytes.put_be16(invention.seed)
  bytes.put_be16(u16(invention.driver))
  for gear in invention.machine.gears {
    bytes.put_be16(u16(gear.wheel.x))
    bytes.put_be16(u16(gear.wheel.y))
    bytes.put_be16(u16(gear.phase))
    bytes.push(u8(gear.wheel.teeth))
    bytes.push(if gear.spin == :clockwise { 0 } else { 1 })
  }

  codec.base64(bytes)
}

// Returns none if the text is damaged, or describes gears that would overlap or jam.
pub fn parse(text: Str) -> Invention? {
  bytes = try codec.from_base64(text)
  if bytes.size % gear_size != header_size or bytes.size > most_gears * gear_size { return none }
  if bytes[0] != version { return none }
  var gears = List<Gear>()
  for part in bytes[header_size..].chunks(gear_size) { gears.push(try parse_gear(part)) }
  machine = Machine.of(gears) catch _ { return none }
  Invention(machine, try bytes.be16(1), driver: Size(try bytes.be16(3)))
}

// A link begins with its number of gears, since it may lose its end on the way to a friend.
pub fn to_link(invention: Invention) -> Text { "{invention.machine.gears.size}.{write(invention)}" }

// The first links had no number, and are still read.
pub fn from_link(text: Str) -> Invention? {
  (count, some(rest)) = text.cut('.') else return parse(text)
  invention = try parse(rest)
  if count.to_int() == invention.machine.gears.size { invention } else { none }
}

fn parse_gear(bytes: [u8]) -> Gear? {
  x = try Across.of(Int(try bytes.be16(0)))
  y = try Down.of(Int(try bytes.be16(2)))
  Gear {
    wheel: Wheel { x, y, teeth: try Teeth.of(Int(bytes[6])) },
    phase: try Phase.of(Int(try bytes.be16(4))),
    spin: if bytes[7] == 0 { :clockwise } else { :counterclockwise },
  }
}
