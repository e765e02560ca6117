import test_tabs { css, open_tab }
import ./helpers { drawn_gears, gear_count, hold }

with test_tabs

test "a line is sketched while it's drawn, and fills with gears when the pen lifts" {
  tab = open_tab("/")
  hold(tab, [(2000, 3000), (9000, 3000)])
  sketched = tab.count(css(".sketch path"))
  expect sketched >= 7 and gear_count(tab) == 0
  tab.pointer_up()
  expect gear_count(tab) == sketched and tab.count(css(".sketch path")) == 0
  expect drawn_gears(tab).all(gear => (gear.place.1 - 3000).abs() <= 10)
}

test "a second finger doesn't disturb a stroke, and an interrupted stroke leaves nothing" {
  tab = open_tab("/")
  sheet = css("#sheet")
  tab.finger_down(sheet, 2000.0, 3000.0)
  tab.finger_down(sheet, 2000.0, 6000.0, finger: 2)
  tab.finger_move(sheet, 5000.0, 6000.0, finger: 2)
  tab.finger_up(finger: 2)
  tab.finger_move(sheet, 6000.0, 3000.0)
  tab.finger_up()
  drawn = drawn_gears(tab)
  expect drawn.size >= 4 and drawn.all(gear => (gear.place.1 - 3000).abs() <= 10)

  tab.finger_down(sheet, 2000.0, 5000.0)
  tab.finger_move(sheet, 6000.0, 5000.0)
  tab.cancel_touch()
  expect gear_count(tab) == drawn.size and tab.count(css(".trail")) == 0
}
