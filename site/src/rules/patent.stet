// An invention as a short text, for a link or for the browser's storage.
import codec
import ./belt { Belt }
import ./gear { Gear, Phase }
import ./invention { Invention }
import ./machine { Machine }
import ./wheel { Across, Down, Teeth, Wheel }

// The second version has the number of belts, and the belts, between the header and the gears. A
// sheet with no belt is still written in the first.
const plain_version = 1
const belted_version = 2

const header_size = 5
const belt_size = 5
const gear_size = 8

// That's more than a sheet can hold. It keeps a forged link from tying up the page.
const most_gears = 1000

pub fn write(invention: Invention) -> Text {
  (gears, belts) = (invention.machine.gears, invention.machine.belts)
  var bytes: List<u8> = [if belts.is_empty() { plain_version } else { belted_version }]
  bytes.put_be16(invention.seed)
  bytes.put_be16(u16(invention.driver))
  if not belts.is_empty() { bytes.push(u8(belts.size)) }
  for belt in belts {
    for end in [belt.from, belt.to] { bytes.put_be16(u16(invention.machine.index_of(end))) }
    bytes.push(if belt.is_crossed { 1 } else { 0 })
  }

  for gear in gears {
    bytes.put_be16(u16(gear.wheel.x))
    bytes.put_be16(u16(gear.wheel.y))
    bytes.put_be16(u16(gear.phase))
    bytes.push(u8(gear.wheel.teeth))
    bytes.push(if gear.spin == :clockwise { 0 } else { 1 })
  }

  codec.base64(bytes)
}

// Returns none if the text is damaged, or describes a machine that couldn't have been made.
pub fn parse(text: Str) -> Invention? {
  bytes = try codec.from_base64(text)
  (belt_bytes, gear_bytes) = try sections(bytes)
  if gear_bytes.size % gear_size != 0 or gear_bytes.size >= most_gears * gear_size { return none }
  var gears = List<Gear>(), belts = List<Belt>()
  for part in gear_bytes.chunks(gear_size) { gears.push(try parse_gear(part)) }
  for part in belt_bytes.chunks(belt_size) { belts.push(try parse_belt(part, gears)) }
  Invention(try Machine.belted(gears, belts), try bytes.be16(1), driver: Size(try bytes.be16(3)))
}

// The bytes of the belts, and those of the gears.
fn sections(bytes: [u8]) -> ([u8], [u8])? {
  if bytes.size < header_size { return none }
  body = bytes[header_size..]
  if bytes[0] == plain_version { return (body[..0], body) }
  belt_count = Int(try body.first())
  end = 1 + belt_count * belt_size
  if bytes[0] != belted_version or belt_count == 0 or end > body.size { return none }
  (body[1..end], body[end..])
}

// A link begins with its number of gears, since it may lose its end on the way to a friend. It has
// no padding, so that every character is needed.
pub fn to_link(invention: Invention) -> Text {
  "{invention.machine.gears.size}.{write(invention).cut('=').0}"
}

// The first links had no number and no belts, and are still read.
pub fn from_link(text: Str) -> Invention? {
  (count, some(rest)) = text.cut('.') else {
    first = try parse(text)
    return if first.machine.belts.is_empty() { first } else { none }
  }

  invention = try parse(rest)
  if count.to_int() == invention.machine.gears.size { invention } else { none }
}

fn parse_gear(bytes: [u8]) -> Gear? {
  x = try Across.of(Int(try bytes.be16(0)))
  y = try Down.of(Int(try bytes.be16(2)))
  Gear {
    wheel: Wheel { x, y, teeth: try Teeth.of(Int(bytes[6])) },
    phase: try Phase.of(Int(try bytes.be16(4))),
    spin: if bytes[7] == 0 { :clockwise } else { :counterclockwise },
  }
}

fn parse_belt(bytes: [u8], gears: [Gear]) -> Belt? {
  if bytes[4] > 1 { return none }
  Belt {
    from: try gears.get(try bytes.be16(0))?.wheel,
    to: try gears.get(try bytes.be16(2))?.wheel,
    is_crossed: bytes[4] == 1,
  }
}
