// Hunting for the plug, and hiding the cord again.
import test_tabs { BrowserTab, css, wait }
import ../helpers/reading { directions, drawn_gears, message, place_of, routes, watch, wheels }
import ../helpers/steps {
  blank_sheet, drag, point_at, send_to_friend, tap, two_lines, unplug, with_long_line,
}

with test_tabs

test "a wrong plug leaves the machine running, and the right one stops it" {
  set_time_limit(120s)
  tab = blank_sheet()
  tab.set_frame_rate(15)
  drag(tab, [(2000, 3000), (7000, 3000)])
  tab.click("Hunt")
  motor = place_of(tab, ".motor .appliance")
  expect drawn_gears(tab).any(gear => gear.place == motor)
  unplug(tab, "kettle")
  expect tab.has_text(css(".message"), "That was the kettle.")
  wait(3s)
  running = drawn_gears(tab)
  wait(200ms)
  expect drawn_gears(tab) != running and tab.count(css(".confession")) == 0

  drag(tab, [place_of(tab, ".motor .outlet")])
  expect tab.is_visible("You found the plug in 2 tries!") and tab.count(css(".confession")) == 1
  wait(3s)
  stopped = drawn_gears(tab)
  wait(200ms)
  expect drawn_gears(tab) == stopped

  tab.click("Hide it again")
  wait(500ms)
  expect drawn_gears(tab) != stopped and tab.count(css(".pulled")) == 0
}

fn is_dim(tab: BrowserTab) -> Bool { tab.count(css(".paper.unlit")) == 1 }

test "the lamp's plug dims the paper until the motor's is found, and each plug counts as a try" {
  set_time_limit(120s)
  tab = with_long_line()
  tab.click("Hunt")
  expect not is_dim(tab)
  unplug(tab, "lamp")
  expect is_dim(tab) and message(tab) == ["That was the lamp. The machine ticks on in the gloom."]
  unplug(tab, "radio")
  wait(4s)
  expect is_dim(tab) and directions(tab) is "+-+-+-+-+-" | "-+-+-+-+-+"
  expect message(tab) == ["That was the radio. Now you can hear the gears gloating."]
  unplug(tab, "motor")
  expect not is_dim(tab) and message(tab) == ["You found the plug in 3 tries!"]
}

test "a plug is pulled by a tap or a click inside the lens, and not from afar or by a drag" {
  set_time_limit(120s)
  tab = with_long_line()
  tab.click("Hunt")
  tap(tab, (6000, 3600))
  lamp = place_of(tab, ".lamp .outlet")
  tap(tab, lamp)
  (x, y) = place_of(tab, ".lens")
  expect (x - lamp.0).abs() <= 20 and (y - lamp.1).abs() <= 20 and tab.count(css(".pulled")) == 0
  tap(tab, lamp)
  expect tab.count(css(".lamp.pulled")) == 1

  radio = place_of(tab, ".radio .outlet")
  point_at(tab, radio)
  drag(tab, [(radio.0 - 300, radio.1), radio])
  expect tab.count(css(".radio.pulled")) == 0
  drag(tab, [radio])
  expect tab.count(css(".radio.pulled")) == 1
}

test "Hide it again lays new cords and puts the plugs back, and the same gears turn the same way" {
  set_time_limit(240s)

  // The short line is wired, though the long one has more gears.
  maker = two_lines(wired: (2000, 5000))
  tab = if each(true, false) { maker } else { send_to_friend(maker) }
  tab.set_frame_rate(10)
  gears = wheels(tab)
  expect gears.size == 14 and gears[10].0 == (2000, 5000)
  tab.click("Hunt")
  unplug(tab, "lamp")
  for _ in 0..5 {
    before = routes(tab)
    unplug(tab, "motor")
    expect tab.count(css(".pulled")) > 0
    tab.click("Hide it again")
    expect place_of(tab, ".motor .appliance") == (2000, 5000)
    expect tab.count(css(".pulled")) == 0
    for i, route in routes(tab) { expect route != before[i] }
    expect tab.count(css(".gear.idle")) == 10
      and tab.count(css(".gear.idle:nth-child(-n+10)")) == 10
    wait(1s)
    expect watch(tab)[10] > 0.3
  }

  expect wheels(tab) == gears
}
