// Hunting for the plug, and hiding the cord again.
import test_tabs { css, wait }
import ../helpers/reading { drawn_gears, place_of, routes, watch, wheels }
import ../helpers/steps { blank_sheet, drag, send_to_friend, two_lines, unplug }

with test_tabs

test "a wrong plug leaves the machine running, and the right one stops it" {
  set_time_limit(120s)
  tab = blank_sheet()
  tab.set_frame_rate(15)
  drag(tab, [(2000, 3000), (7000, 3000)])
  tab.click("Hunt")
  motor = place_of(tab, ".motor .appliance")
  expect drawn_gears(tab).any(gear => gear.place == motor)
  unplug(tab, "kettle")
  expect tab.has_text(css(".message"), "That was the kettle.")
  wait(3s)
  running = drawn_gears(tab)
  wait(200ms)
  expect drawn_gears(tab) != running and tab.count(css(".confession")) == 0

  drag(tab, [place_of(tab, ".motor .outlet")])
  expect tab.is_visible("You found the plug in 2 tries!") and tab.count(css(".confession")) == 1
  wait(3s)
  stopped = drawn_gears(tab)
  wait(200ms)
  expect drawn_gears(tab) == stopped

  tab.click("Hide it again")
  wait(500ms)
  expect drawn_gears(tab) != stopped and tab.count(css(".pulled")) == 0
}

test "Hide it again lays new cords and puts the plugs back, and the same gears turn the same way" {
  set_time_limit(240s)

  // The short line is wired, though the long one has more gears.
  maker = two_lines(wired: (2000, 5000))
  tab = if each(true, false) { maker } else { send_to_friend(maker) }
  tab.set_frame_rate(10)
  gears = wheels(tab)
  expect gears.size == 14 and gears[10].0 == (2000, 5000)
  tab.click("Hunt")
  unplug(tab, "lamp")
  for _ in 0..5 {
    before = routes(tab)
    unplug(tab, "motor")
    expect tab.count(css(".pulled")) > 0
    tab.click("Hide it again")
    expect place_of(tab, ".motor .appliance") == (2000, 5000)
    expect tab.count(css(".pulled")) == 0
    for i, route in routes(tab) { expect route != before[i] }
    expect tab.count(css(".gear.idle")) == 10
      and tab.count(css(".gear.idle:nth-child(-n+10)")) == 10
    wait(1s)
    expect watch(tab)[10] > 0.3
  }

  expect wheels(tab) == gears
}
