// How belts are drawn.
import test_tabs { css, open_tab, wait }
import ../helpers/machines { belted_pairs }
import ../helpers/reading { drawn_gears, transform_of, watch }
import ../rules/invention { Invention }
import ../rules/patent

with test_tabs

test "a belt travels with its pulleys, and one that nothing drives is pale and still" {
  set_time_limit(120s)
  tab = open_tab("/#{patent.to_link(Invention(belted_pairs(), 1, driver: 0))}")
  wait(1s)
  expect tab.count(css(".belt")) == 2 and tab.count(css(".belt.idle:last-child")) == 1
  expect tab.count(css(".belt.idle")) == 1 and tab.count(css(".pulley")) == 4
  turned = watch(tab)
  expect turned[0] > 0.35 and turned[turned.size - 1] == 0.0
  expect transform_of(tab, ".gear:first-child .pulley") == [drawn_gears(tab)[0].degrees]
}
