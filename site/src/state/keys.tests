// The keys that stand in for a pointer, and the shortcuts.
import test_tabs { css }
import ../helpers/reading { gear_count, seen_at }
import ../helpers/steps { blank_sheet, in_either_window }

with test_tabs

test "the keys draw a line, and Escape abandons one" {
  tab = blank_sheet()
  tab.focus(css("#sheet"))
  ending = each("space", "escape")
  tab.press("space")
  for _ in 0..10 { tab.press("right") }
  tab.press(ending)
  expect (gear_count(tab) > 1) == (ending == "space") and tab.count(css(".trail")) == 0
}

test "each arrow key moves the tool the way that it points" {
  set_time_limit(120s)
  (tab, seen) = in_either_window()
  tab.focus(css("#sheet"))
  tab.press("left")
  for (key, across, down) in [
    ("right", 200.0, 0.0), ("down", 0.0, 200.0), ("left", -200.0, 0.0), ("up", 0.0, -200.0),
  ] {
    from = seen_at(tab, ".cursor", seen)
    tab.press(key)
    to = seen_at(tab, ".cursor", seen)
    expect (to.0 - from.0).is_near(across, 30.0) and (to.1 - from.1).is_near(down, 30.0)
  }
}
