// Hunting for the plug and hiding the cord again leave the machine as it was wired.
import test_tabs { BrowserTab, css, wait }
import ../helpers/reading { drawn_gears, place_of, routes, watch }
import ../helpers/steps { belted_lines, blank_sheet, drag, save_picture, send_to_friend, unplug }

with test_tabs

type Player = maker | friend

// The short line is wired, though the long one has more gears.
fn two_lines(player: Player) -> BrowserTab {
  tab = blank_sheet()
  drag(tab, [(1500, 1500), (10500, 1500)])
  drag(tab, [(2000, 5000), (5000, 5000)])
  tab.click("Wire")
  drag(tab, [(2000, 5000)])
  if player == :maker { tab } else { send_to_friend(tab) }
}

test "Hide it again lays new cords and puts the plugs back, and the same gears turn the same way" {
  set_time_limit(240s)
  tab = two_lines(each(Player.maker, Player.friend))
  tab.set_frame_rate(10)
  gears = drawn_gears(tab).map(gear => (gear.place, gear.teeth))
  expect gears.size == 14 and gears[10].0 == (2000, 5000)
  tab.click("Hunt")
  unplug(tab, "lamp")
  for _ in 0..5 {
    before = routes(tab)
    unplug(tab, "motor")
    expect tab.count(css(".pulled")) > 0
    tab.click("Hide it again")
    expect place_of(tab, ".motor .appliance") == (2000, 5000)
    expect tab.count(css(".pulled")) == 0
    for i, route in routes(tab) { expect route != before[i] }
    expect tab.count(css(".gear.idle")) == 10
      and tab.count(css(".gear.idle:nth-child(-n+10)")) == 10
    wait(1s)
    expect watch(tab)[10] > 0.3
  }

  expect drawn_gears(tab).map(gear => (gear.place, gear.teeth)) == gears
}

test "the saved picture is the same after the cord is hidden again, and for a friend" {
  set_time_limit(120s)
  tab = belted_lines()
  first = save_picture(tab)
  expect first.split_text(`stroke="#1d1611"`).list().size - 1 == 1
  tab.click("Hunt")
  unplug(tab, "motor")
  expect save_picture(tab) == first
  tab.click("Hide it again")
  expect save_picture(tab) == first
  expect save_picture(send_to_friend(tab)) == first
}
