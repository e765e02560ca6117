// Fitting and switching belts on the page.
import test_tabs { css, wait }
import ../helpers/measuring { turned_in_step }
import ../helpers/reading {
  crossings, directions, drawn_belts, drawn_gears, gear_count, message, watch,
}
import ../helpers/steps { belted_lines, blank_sheet, drag, find_plug, hold, point_at, two_lines }

with test_tabs

const hint = "Drag from one gear to another to belt them. Do it again to cross the belt."
const would_jam = "That would jam the machine, so the belt stays as it is."

// How the upper line turns, and then the lower.
const with_open_belt = "+-+-+-+-+-" + "+-+-"
const with_crossed_belt = "+-+-+-+-+-" + "-+-+"

test "a belt drives a separate line tooth for tooth, by the motor or back from a hand" {
  set_time_limit(120s)
  tab = belted_lines()
  gears = drawn_gears(tab)
  expect (gears[..2] + gears[10..]).map(gear => (gear.place.0, gear.teeth))
    == [(1500, 26), (2470, 18), (2000, 26), (3146, 26), (4072, 16), (4910, 22)]
  expect crossings(tab) == [false] and gears.size == 14 and tab.count(css(".idle")) == 0
  expect message(tab) == [hint]
  wait(1s)
  expect directions(tab) == with_open_belt
  turned = watch(tab)
  expect (turned[12] / 16.0 * 8.0).is_near(turned[0] / 26.0 * 13.0, 0.001)

  tab.click("Pause")
  tab.click("Turn")
  hold(tab, [(4372, 5000)])
  before = drawn_gears(tab)[0].degrees
  for place in [(4072, 5300), (3772, 5000)] { point_at(tab, place) }
  expect (drawn_gears(tab)[0].degrees - before).floor_mod(360.0).is_near(110.8, 1.5)
}

test "a second drag crosses the belt, and each change is one step of Undo" {
  set_time_limit(120s)
  tab = belted_lines()
  wait(1s)
  drag(tab, each([(4072, 5000), (1500, 1500)], [(1500, 1500), (4072, 5000)]))
  expect crossings(tab) == [true] and directions(tab) == with_crossed_belt
  tab.click("Undo")
  expect crossings(tab) == [false] and directions(tab) == with_open_belt
  tab.click("Undo")
  expect crossings(tab) == [] and tab.count(css(".pulley")) == 0
  expect tab.count(css(".idle")) == 4 and tab.count(css(".idle:nth-child(n+11)")) == 4
}

test "the cord's gear never falters as a belt changes, though the far side is older" {
  set_time_limit(120s)
  tab = two_lines(wired: (4910, 5000))
  tab.click("Belt")
  wait(4s)
  ends = each([(4072, 5000), (1500, 1500)], [(1500, 1500), (4072, 5000)])
  for step in ["fit", "cross", "Undo", "Redo"] {
    hold(tab, ends)
    if step is "Undo" | "Redo" { tab.press("escape") }
    before = drawn_gears(tab)
    tab.pointer_up()
    if step is "Undo" | "Redo" { tab.click(step) }
    after = drawn_gears(tab)
    expect after[10..] == before[10..]
    expect after.map(gear => gear.place) == before.map(gear => gear.place)
    expect turned_in_step(before, after).all(teeth => teeth.abs() <= 0.502)
    turned = watch(tab)
    expect turned[13].is_near(0.5, 0.01)
    expect turned[0].is_near(if step is "fit" | "Undo" { -0.5 } else { 0.5 }, 0.01)
  }
}

test "a belt that would jam open comes crossed, and then neither can be switched" {
  set_time_limit(120s)
  tab = belted_lines()
  wait(1s)
  drag(tab, [(2470, 1500), (2000, 5000)])
  expect message(tab) == ["An open belt would have jammed, so this one is crossed."]
  expect crossings(tab) == [false, true] and directions(tab) == with_open_belt
  for ends in [[(1500, 1500), (4072, 5000)], [(2000, 5000), (2470, 1500)]] {
    drag(tab, ends)
    expect message(tab) == [would_jam] and crossings(tab) == [false, true]
  }

  tab.click("Undo")
  expect crossings(tab) == [false] and message(tab) == [hint]
}

test "a line closes a loop through a belt by a count that suits it, and the belt then stays as it is" {
  set_time_limit(120s)
  tab = belted_lines()
  wait(1s)
  for is_crossed in [false, true] {
    tab.click("Draw")
    drag(tab, [(4910, 5000), (5400, 1500)])
    expect crossings(tab) == [is_crossed]
    expect directions(tab).starts_with(if is_crossed { with_crossed_belt } else { with_open_belt })
    if not is_crossed {
      expect message(tab) == ["That loop would have jammed, so it got a different number of gears."]
    }

    tab.click("Belt")
    drag(tab, [(1500, 1500), (4072, 5000)])
    expect message(tab) == [would_jam] and crossings(tab) == [is_crossed]
    tab.click("Undo")
    expect gear_count(tab) == 14
    drag(tab, [(1500, 1500), (4072, 5000)])
  }
}

test "a drag changes nothing unless it's between two gears that aren't meshed" {
  set_time_limit(120s)
  tab = belted_lines()
  drag(tab, [(1500, 1500)])
  drag(tab, [(1500, 1500), (8000, 5000)])
  drag(tab, [(8000, 5000), (2470, 1500)])
  drag(tab, [(1500, 1500), (4072, 5000), (1600, 1500)])
  expect message(tab) == [hint]
  drag(tab, [(1500, 1500), (2470, 1500)])
  expect message(tab) == ["Those two are meshed already."] and crossings(tab) == [false]
  tab.click("Undo")
  expect crossings(tab) == [] and gear_count(tab) == 14
}

test "the belt follows the keys, Escape abandons it, and Space fits it" {
  set_time_limit(120s)
  tab = two_lines()
  tab.click("Belt")
  tab.focus(css("#sheet"))
  tab.press("space")
  for _ in 0..10 { tab.press("down") }
  pulled = tab.bounding_box(css(".dragged"))
  for _ in 0..7 { tab.press("down") }
  tab.press("right")
  expect tab.bounding_box(css(".dragged")).height > 1.5 * pulled.height
  expect drawn_belts(tab).is_empty()
  ending = each("space", "escape")
  tab.press(ending)
  expect drawn_belts(tab).size == if ending == "space" { 1 } else { 0 }
  expect tab.count(css(".dragged")) == 0
}

test "a 41st belt is refused" {
  set_time_limit(240s)
  tab = blank_sheet()
  tab.set_frame_rate(4)
  places = List.filled_by(10, i => (1000 + 2000 * (i % 5), 2000 + 3000 * (i / 5)))
  for place in places { drag(tab, [place]) }
  tab.click("Belt")
  var ends = List<List<(Int, Int)>>()
  for i, to in places {
    for from in places[..i] { ends.push([from, to]) }
  }

  for pair in ends[..40] { drag(tab, pair) }
  expect tab.count(css(".belt")) == 40 and message(tab) == [hint]
  drag(tab, ends[40])
  expect tab.count(css(".belt")) == 40 and message(tab) == ["A sheet holds 40 belts."]
}

test "a refusal is told even while the plug is out" {
  set_time_limit(120s)
  tab = belted_lines()
  find_plug(tab)
  tab.click("Belt")
  drag(tab, [(1500, 1500), (2470, 1500)])
  expect message(tab) == ["Those two are meshed already."] and tab.is_visible("Hide it again")
}
