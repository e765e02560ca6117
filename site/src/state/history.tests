// How far back Undo goes. That a change is one step is tested with each kind of change.
import test_tabs
import ../helpers/reading { gear_count }
import ../helpers/steps { blank_sheet, drag }

with test_tabs

test "Undo goes back 200 steps, and no farther" {
  set_time_limit(240s)
  tab = blank_sheet()
  tab.set_frame_rate(4)
  dots = [(1500, 1500), (5000, 1500)]
  for dot in dots { drag(tab, [dot]) }
  tab.click("Wire")
  for step in 0..200 { drag(tab, [dots[step % 2]]) }
  for _ in 0..199 { tab.click("Undo") }
  expect tab.is_enabled("Undo")
  tab.click("Undo")
  expect tab.is_disabled("Undo") and gear_count(tab) == 2
}
