// What the page says of a gesture, which message wins, and how long it lasts.
import test_tabs { BrowserTab, css }
import ../helpers/measuring { contacts }
import ../helpers/reading { drawn_gears, gear_count, message }
import ../helpers/steps { blank_sheet, drag, draw_idle_loop, find_plug, hold }
import ../rules/meeting { Meeting }
import ../rules/sheet { point }

with test_tabs

const plain = "Draw any line, and it fills with gears. Touch an old line to mesh with it."
const gap = "No gears would fit and turn at the red mark, so there's a gap."
const no_room = "There's no room for another gear along that line."
const found = "You found the plug in 1 try!"

fn number(tab: BrowserTab, name: Str) -> F64 {
  tab.attribute(css(".gap"), name)?.to_float() else panic("the mark has no {name}")
}

test "a line near the edge gets gears, and a line that finds no room says so" {
  set_time_limit(120s)
  tab = blank_sheet()
  drag(tab, [(1000, 150), (11000, 150)])
  count = gear_count(tab)
  expect count >= 28 and tab.count(css(".idle")) == 0
  expect tab.has_text(css(".message"), "Touch an old line to mesh with it.")

  drag(tab, [(2000, 150), (9000, 150)])
  expect gear_count(tab) == count
  expect tab.is_visible("There's no room for another gear along that line.")
  tab.click("Undo")
  tab.click("Redo")
  expect tab.has_text(css(".message"), "Touch an old line to mesh with it.")
}

test "a loop that can't close gets a red mark in its gap and a word of why, until the next change" {
  set_time_limit(120s)
  tab = blank_sheet()
  drag(tab, [(10000, 2000), (1500, 2000), (1500, 3300), (10000, 3300)])
  expect message(tab) == [plain] and tab.count(css(".gap")) == 0
  drag(tab, [(6100, 2000), (6100, 3300)])
  expect message(tab) == [gap]
  expect tab.count(css(".gap")) == 1 and tab.is_visible(css(".gap"))

  gears = drawn_gears(tab)
  expect contacts(gears).size == gears.size - 1

  // The mark is on the new line, on the paper between a gear of each side.
  (x, y) = (number(tab, "cx"), number(tab, "cy"))
  room = gears
    .map(gear => (x - F64(gear.place.0)).hypot(y - F64(gear.place.1)) - F64(22 * gear.teeth + 36))
    .sorted()
  expect x.is_near(6100.0, 300.0) and y.is_near(2650.0, 300.0)
  expect room[0] >= 20.0 and room[1].is_near(room[0], 0.01)

  drag(tab, [(9000, 6000)])
  expect tab.count(css(".gap")) == 0
  expect message(tab)
    == ["1 gear is standing still. Draw a line or a belt from there to a moving gear."]
}

test "a loop says so if its count had to change, and otherwise says nothing of it" {
  set_time_limit(120s)
  (right, said) = each(
    (5600, "An odd number of gears would have jammed that loop, so it got an even number."),
    (6400, plain),
  )
  tab = blank_sheet()
  drag(tab, [(2000, 2000), (right, 2000), (right, 5000), (2000, 5000), (2000, 2000)])
  gears = drawn_gears(tab)
  expect gears.size % 2 == 0 and contacts(gears).size == gears.size
  expect message(tab) == [said] and tab.count(css(".gap")) == 0
}

test "two lines that only cross make no loop, and none is told of" {
  set_time_limit(120s)
  tab = blank_sheet()
  drag(tab, [(1500, 3500), (10500, 3500)])
  drag(tab, [(4500, 2400), (10500, 4600)])
  gears = drawn_gears(tab)
  expect gears.size == 17 and contacts(gears).size == 16
  expect message(tab) == [plain]
}

test "a triangle that would have jammed gets six gears, and says so" {
  set_time_limit(120s)
  tab = blank_sheet()
  drag(tab, [(5000, 4500), (6900, 4500), (5950, 2855), (5000, 4500)])
  gears = drawn_gears(tab)
  expect gears.size == 6 and contacts(gears).size == 6
  expect message(tab)
    == ["An odd number of gears would have jammed that loop, so it got an even number."]
}

test "a changed count is told first, and then the gears that are standing still" {
  set_time_limit(120s)
  tab = blank_sheet()
  draw_idle_loop(tab)
  expect message(tab) == [
    "An odd number of gears would have jammed that loop, so it got an even number. 7 gears are standing still. Draw a line or a belt from there to a moving gear.",
  ]
}

test "whatever a line meets, a gap is told alone, and otherwise no news of it hides other news" {
  kinds = [Meeting.linked, Meeting.closed, Meeting.recounted, Meeting.gap(point(0.0, 0.0))]
  (has_belts, recount) = each((false, "An odd number"), (true, "That loop would have jammed"))
  for first in kinds {
    for second in kinds {
      for idle_count in 0..=2 {
        meetings = [first, second]
        said = report(LineNews { meetings }, idle_count, has_belts) else plain
        has_gap = meetings.has(kinds[3])
        expect said.starts_with("No gears would fit") == has_gap
        expect said.starts_with(recount) == (not has_gap and meetings.has(:recounted))
        expect said.ends_with("to a moving gear.") == (not has_gap and idle_count > 0)
      }
    }
  }
}

// Neither of these gets a gear on the hairpin.
const rung = [(5000, 2000), (5000, 3200)]
const retraced = [(5000, 2000), (9000, 2000)]

fn hairpin() -> BrowserTab {
  tab = blank_sheet()
  tab.set_frame_rate(4)
  drag(tab, [(10000, 2000), (1500, 2000), (1500, 3200), (10000, 3200)])
  tab
}

fn is_plug_out(tab: BrowserTab) -> Bool {
  tab.count(css(".motor.pulled")) == 1 and tab.is_visible("Hide it again")
}

test "a line that adds no gear is explained while the plug is out, and Hunt tells of the plug again" {
  set_time_limit(120s)
  tab = hairpin()
  find_plug(tab)
  tab.click("Draw")
  drag(tab, rung)
  expect message(tab) == [gap] and tab.count(css(".gap")) == 1
  expect gear_count(tab) == 21 and is_plug_out(tab)
  drag(tab, retraced)
  expect message(tab) == [no_room] and gear_count(tab) == 21 and is_plug_out(tab)
  tab.click("Hunt")
  expect message(tab) == [found]
}

test "whatever comes of a line, the page says the same with the plug out, and then of finding it" {
  set_time_limit(240s)
  tab = hairpin()
  var said = Set<Text>()
  lines: List<List<(Int, Int)>> = [
    rung,
    retraced,
    [(5000, 2000)],
    [(3000, 3200), (3000, 6000)],
    [(9000, 6000)],
    [(5000, 6500), (6900, 6500), (5950, 4855), (5000, 6500)],
  ]
  for line in lines {
    drag(tab, line)
    with_plug_in = message(tab)
    said.add(with_plug_in[0])
    adds_gears = gear_count(tab) > 21
    if adds_gears { tab.click("Undo") }

    // The line before doesn't hide the news of the plug, even with Draw in hand again.
    find_plug(tab)
    expect message(tab) == [found]
    tab.click("Draw")
    expect message(tab) == [found]

    drag(tab, line)
    expect message(tab) == with_plug_in and is_plug_out(tab) == not adds_gears
    tab.click(if adds_gears { "Undo" } else { "Hide it again" })
  }

  expect said.size == 5
}

test "a line's news outlasts other tools and a refused belt, and the eraser tells it if a gear is still" {
  set_time_limit(120s)
  has_still_gear = each(false, true)
  tab = hairpin()
  if has_still_gear { drag(tab, [(9000, 6000)]) }
  drag(tab, rung)
  tab.click("Erase")
  expect message(tab)
    == [if has_still_gear { gap } else { "Click a gear or rub over several to take them out." }]
  tab.click("Belt")
  drag(tab, drawn_gears(tab)[..2].map(gear => gear.place))
  expect message(tab) == ["Those two are meshed already."]
  tab.click("Draw")
  expect message(tab) == [gap] and tab.count(css(".gap")) == 1
}

test "with the plug out, a gesture's news lasts until another ends or is abandoned, or a tool is chosen" {
  set_time_limit(120s)
  tab = hairpin()
  find_plug(tab)
  meshed = drawn_gears(tab)[..2].map(gear => gear.place)
  for (tool, places, news) in [
    ("Draw", retraced[..], no_room[..]),
    ("Belt", meshed[..], "Those two are meshed already."),
  ] {
    tab.click(tool)
    drag(tab, places)
    hold(tab, [(9000, 6000)])
    expect message(tab) == [news]
    tab.press("escape")
    tab.pointer_up()
    expect message(tab) == [found]
    drag(tab, places)
    expect message(tab) == [news]
    tab.click(tool)
    expect message(tab) == [found]
  }

  // A drag that misses has no news of its own.
  drag(tab, meshed)
  drag(tab, [(9000, 6000), (3000, 6000)])
  expect message(tab) == [found]
}
