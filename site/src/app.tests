import test_tabs { css, open_tab, wait }
import ./helpers/measuring { clashes, teeth_turned }
import ./helpers/pictures { pictured_belts, pictured_gears, pictured_parts }
import ./helpers/reading {
  crossings, directions, drawn_belts, drawn_gears, gear_count, place_of, watch,
}
import ./helpers/steps {
  belted_lines, blank_sheet, choose_new, drag, find_plug, hold, point_at, save_picture,
  send_to_friend, unplug, wire,
}

with test_tabs

test "a line is sketched while it's drawn, and fills with gears when the pen lifts" {
  tab = blank_sheet()
  hold(tab, [(2000, 3000), (9000, 3000)])
  sketched = tab.count(css(".sketch circle"))
  expect sketched >= 7 and gear_count(tab) == 0
  tab.pointer_up()
  expect gear_count(tab) == sketched and tab.count(css(".sketch circle")) == 0
  expect drawn_gears(tab).all(gear => (gear.place.1 - 3000).abs() <= 10)
}

test "a line near the edge gets gears, and a line that finds no room says so" {
  set_time_limit(120s)
  tab = blank_sheet()
  drag(tab, [(1000, 150), (11000, 150)])
  count = gear_count(tab)
  expect count >= 28 and tab.count(css(".idle")) == 0
  expect tab.has_text(css(".message"), "Touch an old line to mesh with it.")

  drag(tab, [(2000, 150), (9000, 150)])
  expect gear_count(tab) == count
  expect tab.is_visible("There's no room for another gear along that line.")
  tab.click("Undo")
  tab.click("Redo")
  expect tab.has_text(css(".message"), "Touch an old line to mesh with it.")
}

test "a second finger doesn't disturb a stroke, and an interrupted stroke leaves nothing" {
  tab = blank_sheet()
  sheet = css("#sheet")
  tab.finger_down(sheet, 2000.0, 3000.0)
  tab.finger_down(sheet, 2000.0, 6000.0, finger: 2)
  tab.finger_move(sheet, 5000.0, 6000.0, finger: 2)
  tab.finger_up(finger: 2)
  tab.finger_move(sheet, 6000.0, 3000.0)
  tab.finger_up()
  drawn = drawn_gears(tab)
  expect drawn.size >= 4 and drawn.all(gear => (gear.place.1 - 3000).abs() <= 10)

  tab.finger_down(sheet, 2000.0, 5000.0)
  tab.finger_move(sheet, 6000.0, 5000.0)
  tab.cancel_touch()
  expect gear_count(tab) == drawn.size and tab.count(css(".trail")) == 0
}

test "neighbors turn opposite ways, tooth for tooth, and a gear on its own stands still" {
  tab = blank_sheet()
  drag(tab, [(2000, 3000), (7000, 3000)])
  drag(tab, [(9000, 6000)])
  wait(1s)
  before = drawn_gears(tab)
  wait(500ms)
  var turned = teeth_turned(before, drawn_gears(tab))
  expect turned.pop() == 0.0 and tab.count(css(".gear.idle")) == 1
  expect turned[0].abs() > 0.8
  for i in 1..turned.size { expect turned[i].is_near(-turned[i - 1], 0.002) }
}

test "a hand overpowers the motor, which takes over again afterward" {
  tab = blank_sheet()
  drag(tab, [(2000, 3000), (7000, 3000)])
  tab.click("Turn")
  hold(tab, [(2400, 3000)])
  before = drawn_gears(tab)

  // That's an eighth of a turn, for a gear of 26 teeth.
  point_at(tab, (2300, 3300))
  wait(1s)
  held = drawn_gears(tab)
  for i, teeth in teeth_turned(before, held) {
    expect teeth.is_near(if i % 2 == 0 { 3.25 } else { -3.25 }, 0.15)
  }

  tab.pointer_up()
  wait(1s)
  expect drawn_gears(tab) != held
}

test "a wrong plug changes nothing, and the right one stops the machine" {
  set_time_limit(120s)
  tab = blank_sheet()
  tab.set_frame_rate(15)
  drag(tab, [(2000, 3000), (7000, 3000)])
  tab.click("Hunt")
  motor = place_of(tab, ".motor .appliance")
  expect drawn_gears(tab).any(gear => gear.place == motor)
  unplug(tab, "kettle")
  expect tab.has_text(css(".message"), "That was the kettle.")
  wait(3s)
  running = drawn_gears(tab)
  wait(200ms)
  expect drawn_gears(tab) != running and tab.count(css(".confession")) == 0

  drag(tab, [place_of(tab, ".motor .outlet")])
  expect tab.is_visible("You found the plug in 2 tries!") and tab.count(css(".confession")) == 1
  wait(3s)
  stopped = drawn_gears(tab)
  wait(200ms)
  expect drawn_gears(tab) == stopped

  tab.click("Hide it again")
  wait(500ms)
  expect drawn_gears(tab) != stopped and tab.count(css(".pulled")) == 0
}

test "the saved picture has each gear in its place, turning at its own rate, and the cord at its fixed place" {
  set_time_limit(120s)
  tab = blank_sheet()
  expect tab.is_disabled("Save picture")
  drag(tab, [(2000, 3000), (7000, 3000)])
  drag(tab, [(9000, 6000)])
  driver = each(0, 1)
  wire(tab, drawn_gears(tab)[driver].place)
  file = save_picture(tab)
  groups = pictured_parts(file)
  gears = drawn_gears(tab)
  expect groups.size == gears.size
  for i, gear in gears {
    expect groups[i].contains("translate({gear.place.0} {gear.place.1})")
    turn = if i % 2 == driver { 360 } else { -360 }
    expect groups[i].contains("to=\"{turn}\" dur=\"{gear.teeth * 400}ms\"") == (i < gears.size - 1)
  }

  expect clashes(pictured_gears(file, 0)) == []
  expect file.contains(`<path d="M11000 7200v7200"`)

  // Each gear turns the way that it does on the screen.
  tab.set_frame_rate(10)
  wait(5s)
  pictured = teeth_turned(pictured_gears(file, 0), pictured_gears(file, 200))
  for i, teeth in watch(tab) { expect teeth.is_near(pictured[i], 0.01) }
}

test "the first screen has a machine, and the caption counts it" {
  set_time_limit(120s)
  tab = open_tab("/")
  gears = drawn_gears(tab)
  expect gears.size > 20
  expect tab.has_text(css(".caption"), " {gears.size} gears, {gears.sum(gear => gear.teeth)} teeth")
  choose_new(tab, "Blank sheet")
  expect tab.has_text(css(".caption"), " 0 gears, 0 teeth")
  tab.click("Undo")
  expect gear_count(tab) == gears.size
}

test "erasing a gear cuts off the ones beyond it, until that's undone" {
  set_time_limit(120s)
  tab = blank_sheet()
  drag(tab, [(2000, 3000), (9000, 3000)])
  gears = drawn_gears(tab)
  wire(tab, gears[0].place)
  expect place_of(tab, ".motor .appliance") == gears[0].place
  tab.click("Erase")
  drag(tab, [(gears[2].place.0, 1000), (gears[2].place.0, 5000)])
  expect tab.has_text(css(".message"), "{gears.size - 3} gears are standing still.")
  tab.press("ctrl+z")
  expect gear_count(tab) == gears.size and tab.count(css(".idle")) == 0
  tab.click("Redo")
  tab.reload()
  expect tab.count(css(".idle")) == gears.size - 3
}

test "the keys draw a line, and Escape abandons one" {
  tab = blank_sheet()
  tab.focus(css("#sheet"))
  ending = each("space", "escape")
  tab.press("space")
  for _ in 0..10 { tab.press("right") }
  tab.press(ending)
  expect (gear_count(tab) > 1) == (ending == "space") and tab.count(css(".trail")) == 0
}

test "a crossed belt outlasts wiring and a reload, is in the picture, and runs for a friend" {
  set_time_limit(240s)
  tab = belted_lines()
  drag(tab, [(1500, 1500), (4072, 5000)])
  for place in [(2000, 5000), (1500, 1500)] { wire(tab, place) }
  tab.reload()
  expect crossings(tab) == [true]

  file = save_picture(tab)
  groups = pictured_parts(file)
  expect groups[0].contains(`to="360" dur="10400ms"`)
    and groups[12].contains(`to="-360" dur="6400ms"`)
  expect pictured_belts(file, 0).map(belt => belt.course)
    == drawn_belts(tab).map(belt => belt.course)

  friend = send_to_friend(tab)
  friend.set_frame_rate(10)
  wait(1s)
  expect crossings(friend) == [true] and directions(friend) == "+-+-+-+-+-" + "-+-+"
  expect friend.texts(css(".tools button")) == ["Turn", "Hunt"]
  find_plug(friend)
  wait(3s)
  expect directions(friend) == "0".repeat(14)
  friend.click("Hide it again")
  wait(1s)
  expect crossings(friend) == [true] and directions(friend) == "+-+-+-+-+-" + "-+-+"
}
