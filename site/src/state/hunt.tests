// Hunting for the plug and hiding the cord again leave the machine as it was wired.
import test_tabs { css, wait }
import ../helpers/reading { place_of, routes, watch, wheels }
import ../helpers/steps { belted_lines, find_plug, save_picture, send_to_friend, two_lines, unplug }

with test_tabs

test "Hide it again lays new cords and puts the plugs back, and the same gears turn the same way" {
  set_time_limit(240s)

  // The short line is wired, though the long one has more gears.
  maker = two_lines(wired: (2000, 5000))
  tab = if each(true, false) { maker } else { send_to_friend(maker) }
  tab.set_frame_rate(10)
  gears = wheels(tab)
  expect gears.size == 14 and gears[10].0 == (2000, 5000)
  tab.click("Hunt")
  unplug(tab, "lamp")
  for _ in 0..5 {
    before = routes(tab)
    unplug(tab, "motor")
    expect tab.count(css(".pulled")) > 0
    tab.click("Hide it again")
    expect place_of(tab, ".motor .appliance") == (2000, 5000)
    expect tab.count(css(".pulled")) == 0
    for i, route in routes(tab) { expect route != before[i] }
    expect tab.count(css(".gear.idle")) == 10
      and tab.count(css(".gear.idle:nth-child(-n+10)")) == 10
    wait(1s)
    expect watch(tab)[10] > 0.3
  }

  expect wheels(tab) == gears
}

test "the saved picture is the same after the cord is hidden again, and for a friend" {
  set_time_limit(120s)
  tab = belted_lines()
  first = save_picture(tab)
  expect first.split_text(`stroke="#1d1611"`).list().size - 1 == 1
  find_plug(tab)
  expect save_picture(tab) == first
  tab.click("Hide it again")
  expect save_picture(tab) == first
  expect save_picture(send_to_friend(tab)) == first
}
