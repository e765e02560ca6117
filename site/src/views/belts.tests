// How belts are drawn.
import test_tabs { css, open_tab, wait }
import ../helpers/reading { drawn_gears, transform_of, watch }
import ../rules/doodles { lines }
import ../rules/invention { Invention }
import ../rules/machine { Machine }
import ../rules/packing { pack }
import ../rules/patent

with test_tabs

test "a belt travels with its pulleys, and one that nothing drives is pale and still" {
  set_time_limit(120s)
  var machine = Machine()
  for place in [(2000, 2000), (7000, 3000), (3000, 6000), (9000, 5000)] {
    machine = pack(machine, lines([place, (place.0 + 1100, place.1)])).machine
  }

  wheels = machine.gears.map(gear => gear.wheel)
  (from, to) = each((0, 3), (3, 0))
  machine = machine
    .plus_belt(Belt { from: wheels[from], to: wheels[to], is_crossed: each(false, true) })
    .plus_belt(Belt { from: wheels[wheels.size - 1], to: wheels[wheels.size - 4] })
  tab = open_tab("/#{patent.to_link(Invention(machine, 1, driver: 0))}")
  wait(1s)
  expect tab.count(css(".belt")) == 2 and tab.count(css(".belt.idle:last-child")) == 1
  expect tab.count(css(".belt.idle")) == 1 and tab.count(css(".pulley")) == 4
  turned = watch(tab)
  expect turned[0] > 0.35 and turned[turned.size - 1] == 0.0
  expect transform_of(tab, ".gear:first-child .pulley") == [drawn_gears(tab)[0].degrees]
}
