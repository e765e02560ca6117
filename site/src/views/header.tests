// When New asks before it replaces the sheet, and what each answer does.
import test_tabs { css, open_tab, role }
import ../helpers/machines { long_line }
import ../helpers/reading { gear_count, is_asking, place_of, snapshot, tool_in_hand }
import ../helpers/steps { blank_sheet, choose_new, drag, link_of, wire }
import ../rules/samples { Sample }

with test_tabs

test "New asks before it replaces a drawing, which Escape keeps and Undo brings back" {
  set_time_limit(120s)
  tab = blank_sheet()
  drag(tab, long_line)
  tab.reload()
  choose_new(tab, "Blank sheet")
  expect gear_count(tab) == 10 and is_asking(tab)
  expect tab.has_text(
    role(:dialog),
    "Only one sheet is kept. Share makes a link that would keep this one.",
  )
  expect tab.is_focused("Keep it")
  tab.press("escape")
  expect not is_asking(tab)
  tab.reload()
  expect gear_count(tab) == 10

  choose_new(tab, "Blank sheet")
  tab.click("Replace")
  expect gear_count(tab) == 0 and not is_asking(tab)
  tab.click("Undo")
  expect gear_count(tab) == 10
}

test "New doesn't ask about a blank sheet or a sample, even after a reload" {
  set_time_limit(120s)
  tab = open_tab("/")
  choose_new(tab, "Everlasting heart")
  expect not is_asking(tab) and gear_count(tab) == Sample.heart.machine().gears.size
  choose_new(tab, "Blank sheet")
  expect not is_asking(tab) and gear_count(tab) == 0
  choose_new(tab, "Coal-free locomotive")
  tab.reload()
  expect gear_count(tab) == Sample.locomotive.machine().gears.size
  choose_new(tab, "Blank sheet")
  expect not is_asking(tab) and gear_count(tab) == 0
}

test "a sample with a gear erased is the maker's own, until it's whole again" {
  set_time_limit(120s)
  tab = open_tab("/")
  whole = gear_count(tab)
  tab.click("Erase")
  drag(tab, [place_of(tab, ".gear:first-child")])
  choose_new(tab, "Tireless snail")
  expect is_asking(tab)
  tab.click("Keep it")
  expect gear_count(tab) == whole - 1
  tab.click("Undo")
  expect gear_count(tab) == whole

  // Another wiring leaves it with a sample's gears.
  wire(tab, place_of(tab, ".gear:first-child"))
  choose_new(tab, "Blank sheet")
  expect not is_asking(tab) and gear_count(tab) == 0
}

test "every choice asks, and a no leaves the sheet, the cord, the tool, Undo and Redo as they were" {
  set_time_limit(120s)
  tab = blank_sheet()
  drag(tab, [(2000, 2000)])
  drag(tab, [(5000, 2000)])
  drag(tab, [(8000, 2000)])
  tab.click("Undo")
  tab.click("Wire")
  before = snapshot(tab)
  for sample in Sample.all {
    for key in ["enter", "escape"] {
      choose_new(tab, sample.label)
      tab.press("ctrl+z")
      expect is_asking(tab)
      tab.press(key)
      expect not is_asking(tab) and snapshot(tab) == before
    }
  }

  tab.click("Redo")
  expect gear_count(tab) == 3 and tab.is_disabled("Redo")
  for left in [2, 1, 0] {
    tab.click("Undo")
    expect gear_count(tab) == left
  }

  tab.click("Undo")
  expect gear_count(tab) == Sample.snail.machine().gears.size and tab.is_disabled("Undo")
}

test "New asks about a drawing from another tab, and Replace gives both tabs the chosen sample" {
  set_time_limit(120s)
  (tab, other) = (blank_sheet(), blank_sheet())
  drag(other, [(2000, 2000)])
  tab.click("Hunt")
  choose_new(tab, "Everlasting heart")
  expect is_asking(tab) and gear_count(other) == 1
  tab.click("Replace")
  expect gear_count(tab) == Sample.heart.machine().gears.size
    and gear_count(other) == gear_count(tab)
  expect tool_in_hand(tab) == ["Draw"]
}

test "the question goes unanswered if a friend's link is opened meanwhile" {
  set_time_limit(120s)
  tab = blank_sheet()
  drag(tab, [(2000, 2000)])
  link = link_of(tab)
  drag(tab, [(5000, 2000)])
  choose_new(tab, "Blank sheet")
  expect is_asking(tab)
  tab.visit(link)
  expect not is_asking(tab) and gear_count(tab) == 1
  tab.click("Draw your own")
  expect not is_asking(tab) and gear_count(tab) == 2
}

test "New asks about a drawing that this tab slept through" {
  set_time_limit(120s)
  other = blank_sheet(browser: "other")
  drag(other, [(2000, 2000)])
  drawing = other.stored(:local, "invention")
  tab = blank_sheet()
  tab.hide()
  tab.store(:local, "invention", drawing, is_heard: false)
  tab.show()
  choose_new(tab, "Everlasting heart")
  expect is_asking(tab) and tab.stored(:local, "invention") == drawing
}

test "New asks about a drawing that couldn't be saved, and Keep it keeps that" {
  set_time_limit(120s)
  tab = blank_sheet()
  tab.set_storage_full(true)
  drag(tab, [(2000, 2000)])
  choose_new(tab, "Everlasting heart")
  tab.click("Keep it")
  expect gear_count(tab) == 1 and tab.is_enabled("Undo")
}

test "a sample with a belt on it is the maker's own, until that's undone" {
  set_time_limit(120s)
  tab = open_tab("/")
  tab.click("Belt")
  drag(tab, [place_of(tab, ".gear:first-child"), place_of(tab, ".gear:last-child")])
  choose_new(tab, "Blank sheet")
  expect is_asking(tab)
  tab.click("Keep it")
  expect tab.count(css(".belt")) == 1
  tab.click("Undo")
  choose_new(tab, "Blank sheet")
  expect not is_asking(tab) and gear_count(tab) == 0
}
