// Wiring the cord to a gear.
import test_tabs
import ../helpers/reading { message, motor_route, place_of }
import ../helpers/steps { drag, wire, with_long_line }

with test_tabs

test "Wire ignores bare paper, and each click on a gear lays the cord afresh as one step of Undo" {
  set_time_limit(120s)
  tab = with_long_line()
  wire(tab, (1500, 1500))
  expect message(tab) == ["No peeking, friends. Click the gear that the cord should drive."]
  first = motor_route(tab)
  drag(tab, [(6000, 5000)])
  expect motor_route(tab) == first
  drag(tab, [(1500, 1500)])
  expect place_of(tab, ".motor .appliance") == (1500, 1500) and motor_route(tab) != first
  tab.click("Undo")
  expect motor_route(tab) == first
}
