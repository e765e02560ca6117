import ./belting
import ./doodles { circle, lines }
import ./gear { Spin }
import ./packing { pack }

test "an invention reads back the same, with any one gear erased" {
  ring = pack(Machine(), circle(6000.0, 3600.0, 2000.0)).machine
  crossed = pack(ring, lines([(1000, 3000), (11000, 4000)])).machine
  for erased in 0..crossed.gears.size {
    invention = Invention(crossed.without(erased), 40000)
    expect parse(write(invention)) == invention
  }
}

// Wheels on this grid mesh with those beside them, so they make loops and join trains.
type Cell = Int where 0 <= it < 16

test "any machine reads back the same, whatever order its gears and belts came in" (
  steps: [(Cell, Phase, Spin, Cell?)],
  seed: u16,
  driver: Cell,
) {
  var machine = Machine()
  for (cell, phase, spin, belted_to) in steps {
    wheel = Wheel { x: 1000 + 440 * (cell % 4), y: 1000 + 440 * (cell / 4), teeth: 10 }
    if machine.gears.find_where(gear => gear.wheel == wheel) is some(index) {
      machine = machine.without(index)
    } else {
      machine = machine.plus(Gear { wheel, phase, spin }) catch _ { continue }
    }

    if belted_to is some(index) and machine.gears.get(index % 4) is some(other) {
      machine = belting.drag(machine, wheel, other.wheel).machine
    }

    invention = Invention(machine, seed, driver: Size(driver))
    expect parse(write(invention)) == invention
  }
}

test "a forged text is refused" {
  gear: List<u8> = [9, 0, 9, 0, 0, 0, 12, 0]
  header: List<u8> = [1, 0, 0, 0, 0]
  expect parse(codec.base64(header + gear)) is not none
  expect parse(codec.base64(header + gear + gear)) is none
  expect parse(codec.base64(header + gear[..7])) is none
  expect parse(each("", "not a machine")) is none
}

// A line, with belts from its first gear to a few of those that it isn't meshed with.
fn belted_line(to: Int, belt_count: Int) -> Machine {
  var machine = pack(Machine(), lines([(1000, 3000), (to, 4000)])).machine
  for i in 2..min(2 + belt_count, machine.gears.size) {
    machine = belting.drag(machine, machine.gears[0].wheel, machine.gears[i].wheel).machine
  }

  machine
}

test "a link is refused however much of its end is cut off" (to: Across, seed: u16, belts: u8) {
  invention = Invention(belted_line(to, belts % 4), seed)
  link = to_link(invention)
  expect from_link(link) == invention
  for size in 0..link.size { expect from_link(link.first_bytes(size)) is none }
}

test "a link is refused if any piece is cut from its start or its middle" {
  link = to_link(Invention(belted_line(6000, each(1..4)), 7))
  for from in 0..link.size {
    for to in from + 1..=link.size { expect from_link(link[..from] + link[to..]) is none }
  }
}

// A row of gears in which only the first two are meshed, with belts that are given by number.
fn forged(belts: [(u16, u16, u8)]) -> Invention? {
  var machine = Machine()
  for x in [560] + List.filled_by(11, i => 1000 + 700 * i) {
    machine = machine.plus_wheel(Wheel { x, y: 1000, teeth: 10 })
  }

  plain = try codec.from_base64(write(Invention(machine, 0)))
  var bytes: List<u8> = [2, 0, 0, 0, 0, u8(belts.size)]
  for (from, to, crossing) in belts {
    bytes.put_be16(from)
    bytes.put_be16(to)
    bytes.push(crossing)
  }

  from_link("12.{codec.base64(bytes + plain[5..])}")
}

test "a link is refused if it has belts that couldn't have been fitted" {
  expect forged([(0, 2, 0), (2, 1, 1)])?.machine.belts.size == 2
  expect forged([(0, 2, 0), (2, 1, 0)]) is none
  expect forged([(2, 3, 0), (3, 4, 0), (4, 2, 1)]) is none
  expect forged([(0, 12, 0)]) is none and forged([(65535, 0, 0)]) is none
  expect forged([(2, 2, 0)]) is none and forged([(0, 1, 1)]) is none
  expect forged([(0, 2, 0), (0, 2, 0)]) is none and forged([(0, 2, 0), (2, 0, 0)]) is none
  expect forged([(0, 2, 2)]) is none

  var many = List<(u16, u16, u8)>()
  for to in 2..12 {
    for from in 1..to { many.push((u16(from), u16(to), 0)) }
  }

  expect forged(many[..40]) is not none and forged(many[..41]) is none
}

test "an old link, which has no count of its gears, opens" {
  link = "AX/1AAMH0Au4AAAaAAuaC7gB9BIBDyILuAH0FwAS1gu4AAAUARbMC7gB9BoAGmoLuAAAEAE="
  expect from_link(link) is some(found)
    and found.machine.gears.map(gear => Int(gear.wheel.teeth)) == [26, 18, 23, 20, 26, 16]
    and found.driver == 3
}

test "a sheet or a link with no belt is read and written in the first version of the format" {
  text = "AX/1AAMH0Au4AAAaAAuaC7gB9BIBDyILuAH0FwAS1gu4AAAUARbMC7gB9BoAGmoLuAAAEAE="
  invention = parse(text) else panic("it doesn't open")
  expect invention.machine.belts.is_empty() and write(invention) == text

  // A link opens with its padding or without.
  expect from_link("6.{text}") == invention and from_link("6.{text[..text.size - 1]}") == invention
}
