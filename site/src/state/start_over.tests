// New: when it asks, what each answer does, and how it ends a visit or takes a copy.
import test_tabs { BrowserTab, css, open_tab, role, wait }
import ../helpers/machines { long_line }
import ../helpers/reading {
  crossings, directions, gear_count, is_asking, message, place_of, routes, snapshot, tool_in_hand,
  tool_names, wheels,
}
import ../helpers/steps {
  belted_lines, blank_sheet, choose_new, drag, find_plug, link_of, old_link, two_lines, unplug,
  wire, wired_place,
}
import ../rules/invention { Invention }
import ../rules/patent
import ../rules/samples { Sample }

with test_tabs

test "New asks before it replaces a drawing, which Escape keeps and Undo brings back" {
  set_time_limit(120s)
  tab = blank_sheet()
  drag(tab, long_line)
  tab.reload()
  choose_new(tab, "Blank sheet")
  expect gear_count(tab) == 10 and is_asking(tab)
  expect tab.has_text(
    role(:dialog),
    "Only one sheet is kept. Share makes a link that would keep this one.",
  )
  expect tab.is_focused("Keep it")
  tab.press("escape")
  expect not is_asking(tab)
  tab.reload()
  expect gear_count(tab) == 10

  choose_new(tab, "Blank sheet")
  tab.click("Replace")
  expect gear_count(tab) == 0 and not is_asking(tab)
  tab.click("Undo")
  expect gear_count(tab) == 10
}

test "New doesn't ask about a blank sheet or a sample, even after a reload" {
  set_time_limit(120s)
  tab = open_tab("/")
  choose_new(tab, "Everlasting heart")
  expect not is_asking(tab) and gear_count(tab) == Sample.heart.machine().gears.size
  choose_new(tab, "Blank sheet")
  expect not is_asking(tab) and gear_count(tab) == 0
  choose_new(tab, "Coal-free locomotive")
  tab.reload()
  expect gear_count(tab) == Sample.locomotive.machine().gears.size
  choose_new(tab, "Blank sheet")
  expect not is_asking(tab) and gear_count(tab) == 0
}

test "a sample with a gear erased is the maker's own, until it's whole again" {
  set_time_limit(120s)
  tab = open_tab("/")
  whole = gear_count(tab)
  tab.click("Erase")
  drag(tab, [place_of(tab, ".gear:first-child")])
  choose_new(tab, "Tireless snail")
  expect is_asking(tab)
  tab.click("Keep it")
  expect gear_count(tab) == whole - 1
  tab.click("Undo")
  expect gear_count(tab) == whole

  // Another wiring leaves it with a sample's gears.
  wire(tab, place_of(tab, ".gear:first-child"))
  choose_new(tab, "Blank sheet")
  expect not is_asking(tab) and gear_count(tab) == 0
}

test "every choice asks, and a no leaves the sheet, the cord, the tool, Undo and Redo as they were" {
  set_time_limit(120s)
  tab = blank_sheet()
  drag(tab, [(2000, 2000)])
  drag(tab, [(5000, 2000)])
  drag(tab, [(8000, 2000)])
  tab.click("Undo")
  tab.click("Wire")
  before = snapshot(tab)
  for sample in Sample.all {
    for key in ["enter", "escape"] {
      choose_new(tab, sample.label)
      tab.press("ctrl+z")
      expect is_asking(tab)
      tab.press(key)
      expect not is_asking(tab) and snapshot(tab) == before
    }
  }

  tab.click("Redo")
  expect gear_count(tab) == 3 and tab.is_disabled("Redo")
  for left in [2, 1, 0] {
    tab.click("Undo")
    expect gear_count(tab) == left
  }

  tab.click("Undo")
  expect gear_count(tab) == Sample.snail.machine().gears.size and tab.is_disabled("Undo")
}

test "New asks about a drawing from another tab, and Replace gives both tabs the chosen sample" {
  set_time_limit(120s)
  (tab, other) = (blank_sheet(), blank_sheet())
  drag(other, [(2000, 2000)])
  tab.click("Hunt")
  choose_new(tab, "Everlasting heart")
  expect is_asking(tab) and gear_count(other) == 1
  tab.click("Replace")
  expect gear_count(tab) == Sample.heart.machine().gears.size
    and gear_count(other) == gear_count(tab)
  expect tool_in_hand(tab) == ["Draw"]
}

test "the question goes unanswered if a friend's link is opened meanwhile" {
  set_time_limit(120s)
  tab = blank_sheet()
  drag(tab, [(2000, 2000)])
  link = link_of(tab)
  drag(tab, [(5000, 2000)])
  choose_new(tab, "Blank sheet")
  expect is_asking(tab)
  tab.visit(link)
  expect not is_asking(tab) and gear_count(tab) == 1
  tab.click("Draw your own")
  expect not is_asking(tab) and gear_count(tab) == 2
}

test "New asks about a drawing that this tab slept through" {
  set_time_limit(120s)
  other = blank_sheet(browser: "other")
  drag(other, [(2000, 2000)])
  drawing = other.stored(:local, "invention")
  tab = blank_sheet()
  tab.hide()
  tab.store(:local, "invention", drawing, is_heard: false)
  tab.show()
  choose_new(tab, "Everlasting heart")
  expect is_asking(tab) and tab.stored(:local, "invention") == drawing
}

test "New asks about a drawing that couldn't be saved, and Keep it keeps that" {
  set_time_limit(120s)
  tab = blank_sheet()
  tab.set_storage_full(true)
  drag(tab, [(2000, 2000)])
  choose_new(tab, "Everlasting heart")
  tab.click("Keep it")
  expect gear_count(tab) == 1 and tab.is_enabled("Undo")
}

test "a sample with a belt on it is the maker's own, until that's undone" {
  set_time_limit(120s)
  tab = open_tab("/")
  tab.click("Belt")
  drag(tab, [place_of(tab, ".gear:first-child"), place_of(tab, ".gear:last-child")])
  choose_new(tab, "Blank sheet")
  expect is_asking(tab)
  tab.click("Keep it")
  expect tab.count(css(".belt")) == 1
  tab.click("Undo")
  choose_new(tab, "Blank sheet")
  expect not is_asking(tab) and gear_count(tab) == 0
}

// The rest are of New on a link's page.

const six_tools = "Draw Belt Erase Wire Turn Hunt"

const a_copy = "A copy of this machine"

const usual_choices: List<Text> = [
  "Blank sheet",
  "Tireless snail",
  "Coal-free locomotive",
  "Everlasting heart",
]

fn choices(tab: BrowserTab) -> List<Text> {
  tab.click("New")
  labels = tab.texts(role(:menuitem))
  tab.press("escape")
  labels
}

fn expect_visit_is_over(tab: BrowserTab) {
  expect tool_names(tab) == six_tools and tool_in_hand(tab) == ["Draw"]
  expect ["Undo", "Redo", "Share"].all(label => tab.is_visible(label))
  expect tab.address() == "/" and not is_asking(tab)
}

// The friend's own sheet has two gears.
fn visit_with_a_drawing() -> BrowserTab {
  tab = blank_sheet()
  for place in [(9000, 6000), (3000, 6000)] { drag(tab, [place]) }
  tab.visit(old_link)
  tab
}

test "in a new browser a sample ends the visit, and Undo shows the snail" {
  set_time_limit(120s)
  tab = open_tab(old_link)
  choose_new(tab, "Everlasting heart")
  expect_visit_is_over(tab)
  expect gear_count(tab) == Sample.heart.machine().gears.size and choices(tab) == usual_choices
  tab.click("Undo")
  expect gear_count(tab) == 48 and tab.is_disabled("Undo")
}

test "opening New and closing it changes nothing of a visit" {
  tab = open_tab(old_link)
  tab.click("Hunt")
  unplug(tab, "lamp")
  before = snapshot(tab)
  offered = choices(tab)
  expect offered[0] == a_copy and offered[1..] == usual_choices
  expect snapshot(tab) == before and tab.count(css(".pulled")) == 1
  expect tool_names(tab) == "Turn Hunt" and tab.address() == old_link
}

test "every choice asks about the drawing that a link hides, and a no leaves the visit as it was" {
  set_time_limit(120s)
  tab = visit_with_a_drawing()
  tab.click("Hunt")
  unplug(tab, "lamp")
  before = snapshot(tab)
  for label in choices(tab) {
    for key in ["enter", "escape"] {
      choose_new(tab, label)
      expect is_asking(tab) and tab.has_text(role(:dialog), "yours has a drawing on it.")
      tab.press(key)
      expect not is_asking(tab) and snapshot(tab) == before
    }
  }

  tab.click("Draw your own")
  expect gear_count(tab) == 2
}

test "after a yes, Undo goes back to the friend's own sheet, and to no part of the visit" {
  set_time_limit(120s)
  tab = visit_with_a_drawing()
  drawing = tab.stored(:local, "invention")
  find_plug(tab)
  tab.click("Hide it again")
  choose_new(tab, "Blank sheet")
  tab.click("Replace")
  expect_visit_is_over(tab)
  expect gear_count(tab) == 0 and tab.is_disabled("Redo")
  tab.press("ctrl+z")
  expect gear_count(tab) == 2 and tab.is_disabled("Undo") and tool_names(tab) == six_tools
  expect tab.stored(:local, "invention") == drawing
}

test "a link to a sample doesn't keep New from asking about the friend's drawing" {
  set_time_limit(120s)
  tab = visit_with_a_drawing()
  tab.visit("/#{patent.to_link(Invention(Sample.heart.machine(), 7))}")
  choose_new(tab, "Blank sheet")
  expect is_asking(tab)
}

test "New asks about a drawing that another tab made during the visit, even unheard" {
  set_time_limit(120s)
  other = blank_sheet(browser: "other")
  drag(other, [(2000, 2000)])
  drawing = other.stored(:local, "invention")
  tab = blank_sheet()
  tab.visit(old_link)
  tab.store(:local, "invention", drawing, is_heard: each(true, false))
  choose_new(tab, "Blank sheet")
  expect is_asking(tab) and gear_count(tab) == 6
  tab.click("Replace")
  tab.click("Undo")
  expect gear_count(tab) == 1
}

test "New asks during a visit about a drawing that couldn't be saved, and Undo brings it back" {
  set_time_limit(120s)
  tab = blank_sheet()
  tab.set_storage_full(true)
  drag(tab, [(2000, 2000)])
  tab.visit(old_link)
  choose_new(tab, "Everlasting heart")
  tab.click("Replace")
  expect_visit_is_over(tab)
  tab.click("Undo")
  expect gear_count(tab) == 1
}

test "the question goes unanswered if the visit is left meanwhile" {
  set_time_limit(120s)
  tab = visit_with_a_drawing()
  drawing = tab.stored(:local, "invention")
  choose_new(tab, "Blank sheet")
  expect is_asking(tab)
  if each(true, false) { tab.back() } else { tab.visit("/#0.AQAAAAA") }
  expect not is_asking(tab) and tab.stored(:local, "invention") == drawing
}

test "a saved sheet that can't be read is told of when a visit ends, and is kept" {
  set_time_limit(120s)
  tab = open_tab(old_link)
  unread = `"AwAAAAAJAAkAAAAMAA=="`
  tab.store(:local, "invention", unread)
  choose_new(tab, "Blank sheet")
  expect tab.is_visible("Your saved sheet can't be read, so Undo gives a sample.")
  expect gear_count(tab) == 0 and tab.stored(:local, "invention.unread") == unread
  tab.click("Undo")
  expect gear_count(tab) == 48
}

// Closes the maker's tab, and opens its link in another browser, whose sheet is blank.
fn visit_from_blank(maker: BrowserTab) -> BrowserTab {
  link = link_of(maker)
  maker.close()
  tab = blank_sheet(browser: "friend")
  tab.visit(link)
  tab.set_frame_rate(10)
  tab
}

fn visit_crossed_belt() -> BrowserTab {
  maker = belted_lines()
  drag(maker, [(1500, 1500), (4072, 5000)])
  visit_from_blank(maker)
}

const upper_ten = "+-+-+-+-+-"

test "a copy has the link's gears, belt and cord, and outlasts a reload" {
  set_time_limit(240s)
  tab = visit_crossed_belt()
  original = wheels(tab)
  choose_new(tab, a_copy)
  expect_visit_is_over(tab)
  for _ in 0..2 {
    wait(1s)
    expect original.size == 14 and wheels(tab) == original and crossings(tab) == [true]
    expect tab.count(css(".idle")) == 0 and directions(tab) == upper_ten + "-+-+"
    expect wired_place(tab) == (1500, 1500)
    tab.reload()
    expect_visit_is_over(tab)
  }
}

test "a copy can be changed and shared, and its link still opens the original" {
  set_time_limit(240s)
  tab = visit_crossed_belt()
  link = tab.address()
  tab.click("Hunt")
  cords = routes(tab)
  choose_new(tab, a_copy)
  tab.click("Belt")
  drag(tab, [(1500, 1500), (4072, 5000)])
  wait(1s)
  expect directions(tab) == upper_ten + "+-+-"
  answer = link_of(tab)

  if each(true, false) { tab.visit(link) } else { tab.back() }
  tab.click("Hunt")
  expect crossings(tab) == [true] and tool_names(tab) == "Turn Hunt" and routes(tab) == cords
  tab.click("Draw your own")
  expect crossings(tab) == [false] and tool_names(tab) == six_tools
  tab.visit(answer)
  expect crossings(tab) == [false] and tool_names(tab) == "Turn Hunt"
}

test "taking a copy is one step of Undo, which leads to the blank sheet" {
  set_time_limit(240s)
  tab = visit_crossed_belt()
  choose_new(tab, a_copy)
  tab.click("Undo")
  expect gear_count(tab) == 0 and tool_names(tab) == six_tools and tab.is_disabled("Undo")
  tab.click("Redo")
  expect gear_count(tab) == 14 and crossings(tab) == [true]
}

test "a copy of a machine that has stopped runs again, with four new cords plugged in" {
  set_time_limit(240s)
  tab = visit_crossed_belt()
  tab.click("Hunt")
  cords = routes(tab)
  for appliance in ["lamp", "motor"] { unplug(tab, appliance) }
  wait(4s)
  expect directions(tab) == "0".repeat(14)
  choose_new(tab, a_copy)
  expect message(tab)
    == ["Draw any line, and it fills with gears. Touch an old line to mesh with it."]
  wait(1s)
  expect directions(tab) == upper_ten + "-+-+"
  tab.click("Hunt")
  expect tab.count(css(".wiring")) == 4 and tab.count(css(".pulled")) == 0
  for i, route in routes(tab) { expect route is not none and route != cords[i] }
}

test "a copy's still parts stay still" {
  set_time_limit(240s)
  tab = visit_from_blank(two_lines())
  choose_new(tab, a_copy)
  expect tab.count(css(".gear.idle")) == 4 and tab.count(css(".gear.idle:nth-child(n+11)")) == 4
  expect message(tab)
    == ["4 gears are standing still. Draw a line or a belt from there to a moving gear."]
  wait(1s)
  expect directions(tab) == upper_ten + "0000"
}

test "an old link can be copied over a drawing after a yes, and other tabs get the copy" {
  set_time_limit(120s)
  tab = visit_with_a_drawing()
  other = open_tab("/")
  original = wheels(tab)
  choose_new(tab, a_copy)
  expect gear_count(other) == 2
  tab.click("Replace")
  expect_visit_is_over(tab)
  expect original.size == 6 and wheels(tab) == original and wheels(other) == original
  expect wired_place(tab) == original[3].0

  // The copy is now the friend's own drawing.
  choose_new(tab, "Blank sheet")
  tab.click("Keep it")
  tab.click("Undo")
  expect gear_count(tab) == 2 and gear_count(other) == 2
}
