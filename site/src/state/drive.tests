// Reads the angles of moving gears back from the page.
import test_tabs { BrowserTab, css, open_blank_tab, wait }
import ../helpers/measuring { DrawnGear, contacts, teeth_turned, turned_in_step }
import ../helpers/reading { drawn_gears, watch }
import ../helpers/steps { blank_sheet, circle, drag, hold, point_at, wire }

with test_tabs

test "neighbors turn opposite ways, tooth for tooth, and a gear on its own stands still" {
  tab = blank_sheet()
  drag(tab, [(2000, 3000), (7000, 3000)])
  drag(tab, [(9000, 6000)])
  wait(1s)
  before = drawn_gears(tab)
  wait(500ms)
  var turned = teeth_turned(before, drawn_gears(tab))
  expect turned.pop() == 0.0 and tab.count(css(".gear.idle")) == 1
  expect turned[0].abs() > 0.8
  for i in 1..turned.size { expect turned[i].is_near(-turned[i - 1], 0.002) }
}

test "a hand overpowers the motor, which takes over again afterward" {
  tab = blank_sheet()
  drag(tab, [(2000, 3000), (7000, 3000)])
  tab.click("Turn")
  hold(tab, [(2400, 3000)])
  before = drawn_gears(tab)

  // That's an eighth of a turn, for a gear of 26 teeth.
  point_at(tab, (2300, 3300))
  wait(1s)
  wound = drawn_gears(tab)
  for i, teeth in teeth_turned(before, wound) {
    expect teeth.is_near(if i % 2 == 0 { 3.25 } else { -3.25 }, 0.15)
  }

  tab.pointer_up()
  wait(1s)
  expect drawn_gears(tab) != wound
}

test "every gear of a loop turns in step with both of its neighbors" {
  set_time_limit(120s)
  tab = blank_sheet()
  tab.set_frame_rate(20)
  drag(tab, circle(6000, 3600, 1500))
  gears = drawn_gears(tab)
  expect gears.size % 2 == 0 and contacts(gears).size == gears.size
  wait(1s)
  expect watch(tab).all(teeth => teeth.abs() > 0.35)
}

// The motor drives the left line, and the right one coasts more slowly after a push by hand.
fn two_moving_lines() -> BrowserTab {
  tab = blank_sheet()
  tab.set_frame_rate(20)
  drag(tab, [(1000, 3000), (4000, 3000)])
  drag(tab, [(8000, 3000), (11000, 3000)])
  wait(1s)
  tab.click("Turn")
  drag(tab, [(8400, 3000), (8400, 3000 + each(-15, 15))])
  tab.click("Draw")
  wait(100ms)
  tab
}

// The left line has the four oldest gears.
fn is_oldest_train_unmoved(before: [DrawnGear], after: [DrawnGear]) -> Bool {
  before[..4] == after[..4]
}

test "two moving trains are in step as soon as they're joined, and each is after an undo and a redo" {
  set_time_limit(120s)
  tab = two_moving_lines()
  apart = watch(tab)
  expect apart.all(teeth => teeth.abs() > 0.05)
  expect not apart[0].abs().is_near(apart[apart.size - 1].abs(), 0.05)

  before = drawn_gears(tab)
  drag(tab, [(4000, 3000), (8000, 3000)])
  joined = drawn_gears(tab)
  expect contacts(joined).size == joined.size - 1 and tab.count(css(".idle")) == 0
  expect is_oldest_train_unmoved(before, joined)
  expect turned_in_step(before, joined[..before.size]).all(teeth => teeth.abs() <= 0.502)
  expect watch(tab).all(teeth => teeth.abs() > 0.35)

  running = drawn_gears(tab)
  tab.click("Undo")
  expect is_oldest_train_unmoved(running, drawn_gears(tab))
  expect watch(tab).size == before.size

  tab.click("Redo")
  redone = watch(tab)
  expect redone.size == joined.size and redone.all(teeth => teeth.abs() > 0.35)
}

test "a train that's cut in two doesn't jump, its far end stops, and an undo takes that along again" {
  set_time_limit(120s)
  tab = blank_sheet()
  tab.set_frame_rate(20)
  drag(tab, [(2000, 3000), (9000, 3000)])
  wire(tab, (2000, 3000))
  tab.click("Erase")
  wait(1s)
  whole = drawn_gears(tab)
  drag(tab, [whole[3].place])
  expect drawn_gears(tab) == whole[..3] + whole[4..]
  expect watch(tab).all(teeth => teeth.abs() > 0.3)

  wait(3s)
  cut = watch(tab)
  expect cut[..3].all(teeth => teeth.abs() > 0.45) and cut[3..].all(teeth => teeth == 0.0)

  tab.click("Undo")
  mended = watch(tab)
  expect mended.size == whole.size and mended.all(teeth => teeth.abs() > 0.45)
}

test "Pause stops the motor but not a hand, and Run starts it again" {
  set_time_limit(120s)
  tab = blank_sheet()
  tab.set_frame_rate(10)
  drag(tab, [(2000, 3000), (4000, 3000)])
  wait(1s)
  tab.click("Pause")
  wait(3s)
  expect watch(tab).all(teeth => teeth == 0.0)

  still = drawn_gears(tab)
  tab.click("Turn")
  drag(tab, [(2400, 3000), (2400, 3050)])
  expect turned_in_step(still, drawn_gears(tab))[0].is_near(0.5, 0.15)
  wait(4s)
  expect watch(tab).all(teeth => teeth == 0.0)

  tab.click("Run")
  wait(1s)
  expect watch(tab).all(teeth => teeth.abs() > 0.35) and tab.is_visible("Pause")
}

test "the page opens paused for someone who asks for less motion" {
  tab = open_blank_tab()
  tab.set_reduced_motion(true)
  tab.visit("/")
  first = css(".gear:first-child > path")
  angle = tab.attribute(first, "transform")
  wait(500ms)
  expect tab.attribute(first, "transform") == angle
  tab.click("Run")
  wait(500ms)
  expect tab.attribute(first, "transform") != angle
}
