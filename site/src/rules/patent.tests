import ./doodles { circle, lines }
import ./gear { Spin }
import ./packing { pack }

test "an invention reads back the same, with any one gear erased" {
  ring = pack(Machine(), circle(6000.0, 3600.0, 2000.0)).machine
  crossed = pack(ring, lines([(1000, 3000), (11000, 4000)])).machine
  for erased in 0..crossed.gears.size {
    invention = Invention(crossed.without(erased), 40000)
    expect parse(write(invention)) == invention
  }
}

// Wheels on this grid mesh with those beside them, so they make loops and join trains.
type Cell = Int where 0 <= it < 16

test "so does any machine, whatever order its gears came in" (
  steps: [(Cell, Phase, Spin)],
  seed: u16,
  driver: Cell,
) {
  var machine = Machine()
  for (cell, phase, spin) in steps {
    wheel = Wheel { x: 1000 + 440 * (cell % 4), y: 1000 + 440 * (cell / 4), teeth: 10 }
    if machine.gears.find_where(gear => gear.wheel == wheel) is some(index) {
      machine = machine.without(index)
    } else {
      machine = machine.plus(Gear { wheel, phase, spin }) catch _ { continue }
    }

    invention = Invention(machine, seed, driver: Size(driver))
    expect parse(write(invention)) == invention
  }
}

test "a forged text is refused" {
  gear: List<u8> = [9, 0, 9, 0, 0, 0, 12, 0]
  header: List<u8> = [1, 0, 0, 0, 0]
  expect parse(codec.base64(header + gear)) is not none
  expect parse(codec.base64(header + gear + gear)) is none
  expect parse(codec.base64(header + gear[..7])) is none
  expect parse(each("", "not a machine")) is none
}

test "a link gives its whole invention or none, wherever it's cut" (to: Across, seed: u16) {
  invention = Invention(pack(Machine(), lines([(1000, 3000), (to, 4000)])).machine, seed)
  link = to_link(invention)
  expect from_link(link) == invention
  for size in 0..link.size {
    if from_link(link.first_bytes(size)) is some(found) { expect found == invention }
  }
}

test "a link from before they had a count still opens" {
  link = "AX/1AAMH0Au4AAAaAAuaC7gB9BIBDyILuAH0FwAS1gu4AAAUARbMC7gB9BoAGmoLuAAAEAE="
  expect from_link(link) is some(found)
    and found.machine.gears.map(gear => Int(gear.wheel.teeth)) == [26, 18, 23, 20, 26, 16]
    and found.driver == 3
}
