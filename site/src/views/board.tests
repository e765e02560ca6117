// The sheet and its caption, in a wide window and in a tall one that turns the sheet.
import test_tabs { css }
import ../helpers/measuring { teeth_turned }
import ../helpers/reading { drawn_gears, gear_count, seen_at }
import ../helpers/steps { drag, find_plug, hold, in_either_window, point_at, with_long_line }

with test_tabs

test "a gear is drawn, turned and erased under the pointer" {
  set_time_limit(120s)
  (tab, seen) = in_either_window()
  drag(tab, [(1500, 5000), (5000, 5000)])
  for i in 1..=gear_count(tab) {
    (x, y) = seen_at(tab, ".gear:nth-child({i}) > circle:last-child", seen)
    expect y.is_near(5000.0, 30.0)
      and if i == 1 { x.is_near(1500.0, 30.0) } else { 2000.0 < x < 5300.0 }
  }

  // That's an eighth of a turn clockwise, for a gear of 26 teeth.
  tab.click("Turn")
  hold(tab, [(1900, 5000)])
  before = drawn_gears(tab)
  point_at(tab, (1800, 5300))
  expect teeth_turned(before, drawn_gears(tab))[0].is_near(3.25, 0.3)
  tab.pointer_up()

  tab.click("Erase")
  drag(tab, [(1500, 5000)])
  expect drawn_gears(tab).map(gear => gear.place) == before[1..].map(gear => gear.place)
}

test "a line along the bottom of the sheet leaves the caption clear" {
  set_time_limit(120s)
  (tab, seen) = in_either_window()
  drag(tab, [(1000, seen.1 - 400), (seen.0 - 1000, seen.1 - 400)])
  if seen.0 == 12000 { expect gear_count(tab) == 15 }
  (paper, caption) = (tab.bounding_box(css("#sheet")), tab.bounding_box(css(".caption")))
  for i, gear in drawn_gears(tab) {
    (_, y) = seen_at(tab, ".gear:nth-child({i + 1}) > circle:last-child", seen)
    lowest_tooth = y + F64(22 * gear.teeth + 36)
    expect paper.y + lowest_tooth / F64(seen.1) * paper.height <= caption.y
  }
}

test "finding the plug stamps the sheet and corrects its caption, until it's hidden again" {
  set_time_limit(120s)
  tab = with_long_line()
  boast = "Fig. 1. Perpetual motion. 10 gears, 218 teeth, no cord whatsoever."
  expect tab.texts(css(".caption")) == [boast] and tab.count(css(".stamp")) == 0
  find_plug(tab)
  expect tab.count(css(".stamp", text: "Not perpetual")) == 1
  expect tab.texts(css(".caption")) == ["Fig. 1. Perpetual motion. 10 gears, 218 teeth, one cord."]
  tab.click("Hide it again")
  expect tab.texts(css(".caption")) == [boast] and tab.count(css(".stamp")) == 0
}
