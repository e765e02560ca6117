// Journeys through the whole page. The tests of each subject are in state/ and views/.
import test_tabs { css, open_tab, wait }
import ./helpers/pictures { pictured_belts, pictured_parts }
import ./helpers/reading { crossings, directions, drawn_belts, drawn_gears, gear_count }
import ./helpers/steps {
  belted_lines, choose_new, drag, find_plug, save_picture, send_to_friend, wire,
}

with test_tabs

test "the first screen has a machine, and the caption counts it" {
  set_time_limit(120s)
  tab = open_tab("/")
  gears = drawn_gears(tab)
  expect gears.size > 20
  expect tab.has_text(css(".caption"), " {gears.size} gears, {gears.sum(gear => gear.teeth)} teeth")
  choose_new(tab, "Blank sheet")
  expect tab.has_text(css(".caption"), " 0 gears, 0 teeth")
  tab.click("Undo")
  expect gear_count(tab) == gears.size
}

test "a crossed belt outlasts wiring and a reload, is in the picture, and runs for a friend" {
  set_time_limit(240s)
  tab = belted_lines()
  drag(tab, [(1500, 1500), (4072, 5000)])
  for place in [(2000, 5000), (1500, 1500)] { wire(tab, place) }
  tab.reload()
  expect crossings(tab) == [true]

  file = save_picture(tab)
  groups = pictured_parts(file)
  expect groups[0].contains(`to="360" dur="10400ms"`)
    and groups[12].contains(`to="-360" dur="6400ms"`)
  expect pictured_belts(file, 0).map(belt => belt.course)
    == drawn_belts(tab).map(belt => belt.course)

  friend = send_to_friend(tab)
  friend.set_frame_rate(10)
  wait(1s)
  expect crossings(friend) == [true] and directions(friend) == "+-+-+-+-+-" + "-+-+"
  expect friend.texts(css(".tools button")) == ["Turn", "Hunt"]
  find_plug(friend)
  wait(3s)
  expect directions(friend) == "0".repeat(14)
  friend.click("Hide it again")
  wait(1s)
  expect crossings(friend) == [true] and directions(friend) == "+-+-+-+-+-" + "-+-+"
}
