// The keys that stand in for a pointer, and the shortcuts.
import test_tabs { css }
import ../helpers/machines { short_line }
import ../helpers/reading { gear_count, seen_at }
import ../helpers/steps { blank_sheet, drag, hold, in_either_window, with_long_line }

with test_tabs

test "the keys draw a line, and Escape abandons one" {
  tab = blank_sheet()
  tab.focus(css("#sheet"))
  ending = each("space", "escape")
  tab.press("space")
  for _ in 0..10 { tab.press("right") }
  tab.press(ending)
  expect (gear_count(tab) > 1) == (ending == "space") and tab.count(css(".trail")) == 0
}

test "each arrow key moves the tool the way that it points" {
  set_time_limit(120s)
  (tab, seen) = in_either_window()
  tab.focus(css("#sheet"))
  tab.press("left")
  for (key, across, down) in [
    ("right", 200.0, 0.0), ("down", 0.0, 200.0), ("left", -200.0, 0.0), ("up", 0.0, -200.0),
  ] {
    from = seen_at(tab, ".cursor", seen)
    tab.press(key)
    to = seen_at(tab, ".cursor", seen)
    expect (to.0 - from.0).is_near(across, 30.0) and (to.1 - from.1).is_near(down, 30.0)
  }
}

test "Ctrl+Z undoes and Ctrl+Shift+Z redoes, but Ctrl+Z does nothing in mid-stroke" {
  set_time_limit(120s)
  tab = with_long_line()
  drag(tab, short_line)
  expect gear_count(tab) == 14
  tab.press("ctrl+z")
  expect gear_count(tab) == 10
  tab.press("ctrl+shift+z")
  expect gear_count(tab) == 14

  hold(tab, [(7000, 5000), (10000, 5000)])
  tab.press("ctrl+z")
  expect gear_count(tab) == 14 and tab.count(css(".trail")) == 1
  tab.pointer_up()
  expect gear_count(tab) == 18
}
