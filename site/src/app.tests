// Journeys through the whole page. The tests of each subject are in state/ and views/.
import test_tabs { css, open_tab, wait }
import ./helpers/measuring { teeth_turned }
import ./helpers/pictures { pictured_belts, pictured_gears, pictured_parts }
import ./helpers/reading {
  crossings, directions, drawn_belts, drawn_gears, gear_count, message, place_of,
}
import ./helpers/steps {
  belted_lines, choose_new, drag, find_plug, save_picture, send_to_friend, wire, with_long_line,
}

with test_tabs

test "the first screen has a machine, and the caption counts it" {
  set_time_limit(120s)
  tab = open_tab("/")
  gears = drawn_gears(tab)
  expect gears.size > 20
  expect tab.has_text(css(".caption"), " {gears.size} gears, {gears.sum(gear => gear.teeth)} teeth")
  choose_new(tab, "Blank sheet")
  expect tab.has_text(css(".caption"), " 0 gears, 0 teeth")
  tab.click("Undo")
  expect gear_count(tab) == gears.size
}

test "the README's example: draw a line, wire it, share it, find the plug and save the picture" {
  set_time_limit(120s)
  maker = with_long_line()
  wire(maker, (1500, 1500))
  tab = send_to_friend(maker)
  tab.set_frame_rate(10)
  wait(1s)
  expect directions(tab) == "+-+-+-+-+-"
  tab.click("Hunt")
  expect place_of(tab, ".motor .appliance") == (1500, 1500)
  drag(tab, [place_of(tab, ".motor .outlet")])
  wait(3s)
  expect message(tab) == ["You found the plug in 1 try!"] and directions(tab) == "0000000000"

  file = save_picture(tab)
  turned = teeth_turned(pictured_gears(file, 0), pictured_gears(file, 200))
  expect turned.size == 10 and turned.all(teeth => teeth.abs().is_near(0.5, 0.0001))
}

test "a crossed belt outlasts wiring and a reload, is in the picture, and runs for a friend" {
  set_time_limit(240s)
  tab = belted_lines()
  drag(tab, [(1500, 1500), (4072, 5000)])
  for place in [(2000, 5000), (1500, 1500)] { wire(tab, place) }
  tab.reload()
  expect crossings(tab) == [true]

  file = save_picture(tab)
  groups = pictured_parts(file)
  expect groups[0].contains(`to="360" dur="10400ms"`)
    and groups[12].contains(`to="-360" dur="6400ms"`)
  expect pictured_belts(file, 0).map(belt => belt.course)
    == drawn_belts(tab).map(belt => belt.course)

  friend = send_to_friend(tab)
  friend.set_frame_rate(10)
  wait(1s)
  expect crossings(friend) == [true] and directions(friend) == "+-+-+-+-+-" + "-+-+"
  expect friend.texts(css(".tools button")) == ["Turn", "Hunt"]
  find_plug(friend)
  wait(3s)
  expect directions(friend) == "0".repeat(14)
  friend.click("Hide it again")
  wait(1s)
  expect crossings(friend) == [true] and directions(friend) == "+-+-+-+-+-" + "-+-+"
}
