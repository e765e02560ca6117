// Erasing gears and belts on the page, and where that leaves the cord.
import test_tabs { BrowserTab, css, wait }
import ../helpers/reading { crossings, directions, drawn_gears, gear_count, message, place_of }
import ../helpers/steps {
  belted_lines, blank_sheet, drag, hold, point_at, send_to_friend, two_lines, wire, wired_place,
  with_long_line,
}

with test_tabs

test "erasing a gear cuts off the ones beyond it, until that's undone" {
  set_time_limit(120s)
  tab = blank_sheet()
  drag(tab, [(2000, 3000), (9000, 3000)])
  gears = drawn_gears(tab)
  wire(tab, gears[0].place)
  expect place_of(tab, ".motor .appliance") == gears[0].place
  tab.click("Erase")
  drag(tab, [(gears[2].place.0, 1000), (gears[2].place.0, 5000)])
  expect tab.has_text(css(".message"), "{gears.size - 3} gears are standing still.")
  tab.press("ctrl+z")
  expect gear_count(tab) == gears.size and tab.count(css(".idle")) == 0
  tab.click("Redo")
  tab.reload()
  expect tab.count(css(".idle")) == gears.size - 3
}

test "a gear that the eraser has turned red is erased, though the rub turns back" {
  tab = blank_sheet()
  drag(tab, [(2000, 3000), (5000, 3000)])
  gears = drawn_gears(tab)
  tab.click("Erase")

  // The first gear's teeth reach up to 2392.
  hold(tab, [(2000, 1500), (2000, 2450)])
  expect tab.count(css(".doomed")) == 1
  point_at(tab, (2000, 1500))
  tab.pointer_up()
  expect drawn_gears(tab).map(gear => gear.place) == gears[1..].map(gear => gear.place)
}

test "a rub over bare paper takes just the belt that it has shown, which frees the other" {
  set_time_limit(120s)
  tab = belted_lines()
  drag(tab, [(2470, 1500), (2000, 5000)])
  wait(1s)
  tab.click("Erase")
  hold(tab, [(3300, 3900), (4000, 3900)])
  expect tab.count(css(".doomed")) == 1 and tab.count(css(".belt.doomed:first-child")) == 1
  tab.pointer_up()
  expect crossings(tab) == [true] and directions(tab) == "+-+-+-+-+-" + "+-+-"

  tab.click("Belt")
  drag(tab, [(2470, 1500), (2000, 5000)])
  expect crossings(tab) == [false] and directions(tab) == "+-+-+-+-+-" + "-+-+"
}

test "an erased gear takes its belt, and one Undo brings both back" {
  set_time_limit(120s)
  tab = belted_lines()
  tab.click("Erase")
  hold(tab, [(4072, 5000)])
  expect tab.count(css(".gear.doomed")) == 1 and tab.count(css(".belt.doomed")) == 1
  tab.pointer_up()
  expect gear_count(tab) == 13 and crossings(tab) == []
  expect message(tab)
    == ["3 gears are standing still. Draw a line or a belt from there to a moving gear."]
  tab.click("Undo")
  expect gear_count(tab) == 14 and crossings(tab) == [false] and tab.count(css(".idle")) == 0
}

// Rubs through these places, and waits until any coasting is over.
fn erase(tab: BrowserTab, places: [(Int, Int)]) {
  tab.click("Erase")
  drag(tab, places)
  wait(4s)
}

test "erasing the wired end of a line reverses nothing, even after a reload or from a link" {
  set_time_limit(240s)
  tab = with_long_line()

  // Each wiring lays the cords another way.
  for attempt in 0..4 {
    if attempt > 0 { tab.click("Undo") }
    wire(tab, (1500, 1500))
    wait(1s)
    expect directions(tab) == "+-+-+-+-+-"
    erase(tab, [(1500, 1500)])
    expect directions(tab) == "-+-+-+-+-"
  }

  tab.reload()
  wait(1s)
  expect directions(tab) == "-+-+-+-+-"
  friend = send_to_friend(tab)
  friend.set_frame_rate(10)
  wait(1s)
  expect directions(friend) == "-+-+-+-+-"
}

test "erasing a wired gear in mid-line leaves the larger piece turning as it was" {
  set_time_limit(240s)
  tab = with_long_line()
  for _ in 0..4 {
    wire(tab, (3374, 1500))
    erase(tab, [(3374, 1500)])
    expect directions(tab) == "00-+-+-+-"
    expect message(tab)
      == ["2 gears are standing still. Draw a line or a belt from there to a moving gear."]
    tab.click("Undo")
  }
}

test "the cord stays with the smaller of two parts, until all of that is erased" {
  set_time_limit(240s)
  tab = two_lines(wired: (2000, 5000))
  erase(tab, [(2000, 5000)])
  expect directions(tab) == "0000000000" + "-+-" and wired_place(tab) == (4072, 5000)
  tab.click("Undo")
  expect wired_place(tab) == (2000, 5000)
  erase(tab, [(2000, 5000), (5000, 5000)])
  expect directions(tab) is "+-+-+-+-+-" | "-+-+-+-+-+"
}
