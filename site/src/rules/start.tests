import ./belting
import ./cords
import ./doodles { lines }
import ./machine { Machine }
import ./packing { pack }
import ./patent

test "a copy is saved with the link's machine and driven gear, and none of its cords" (
  seed: u16,
  next_seed: u16,
) {
  long = pack(Machine(), lines([(1500, 1500), (4000, 1500)])).machine
  both = pack(long, lines([(2000, 5000), (3000, 5000)])).machine
  machine = belting.drag(both, both.gears[0].wheel, both.gears[long.gears.size].wheel).machine
  for driver in 0..machine.gears.size {
    link = patent.to_link(Invention(machine, seed, driver: driver))
    original = patent.from_link(link) else panic("the link doesn't open")
    for drawn in [next_seed, seed] {
      saved = patent.write(Start.copy_of(original).invention(drawn))
      copied = patent.parse(saved) else panic("the copy doesn't open")
      expect copied.machine == machine and copied.machine.belts.size == 1
      expect copied.driver == driver
      for i, cord in cords.lay(copied) { expect cord.plug() != cords.lay(original)[i].plug() }
    }
  }
}
