// New on a link's page, which ends the visit.
import test_tabs { BrowserTab, css, open_tab, role }
import ../helpers { blank_sheet, choose_new, drag, gear_count, is_asking, old_link, unplug }

with test_tabs

const six_tools = "Draw Belt Erase Wire Turn Hunt"

const usual_choices: List<Text> = [
  "Blank sheet",
  "Tireless snail",
  "Coal-free locomotive",
  "Everlasting heart",
]

fn tool_names(tab: BrowserTab) -> Text { tab.texts(css(".tools button")).join(" ") }

fn choices(tab: BrowserTab) -> List<Text> {
  tab.click("New")
  labels = tab.texts(role(:menuitem))
  tab.press("escape")
  labels
}

fn expect_visit_is_over(tab: BrowserTab) {
  expect tool_names(tab) == six_tools and tab.texts(css(".tools [aria-pressed=true]")) == ["Draw"]
  expect ["Undo", "Redo", "Share"].all(label => tab.is_visible(label))
  expect tab.address() == "/" and not is_asking(tab)
}

// The friend's own sheet has two gears.
fn visit_with_a_drawing() -> BrowserTab {
  tab = blank_sheet()
  for place in [(9000, 6000), (3000, 6000)] { drag(tab, [place]) }
  tab.visit(old_link)
  tab
}

fn all_of_the_visit(tab: BrowserTab) -> (Text, Text, Text?, Text?) {
  cord = tab.attribute(css(".x-ray .motor > .cord"), "d")
  (tab.screen(), tab.address(), tab.stored(:local, "invention"), cord)
}

test "in a new browser a sample ends the visit, and Undo shows the snail" {
  set_time_limit(120s)
  tab = open_tab(old_link)
  choose_new(tab, "Everlasting heart")
  expect_visit_is_over(tab)
  expect gear_count(tab) == Sample.heart.machine().gears.size and choices(tab) == usual_choices
  tab.click("Undo")
  expect gear_count(tab) == 48 and tab.is_disabled("Undo")
}

test "opening New and closing it changes nothing of a visit" {
  tab = open_tab(old_link)
  tab.click("Hunt")
  unplug(tab, "lamp")
  before = all_of_the_visit(tab)
  expect choices(tab) == usual_choices
  expect all_of_the_visit(tab) == before and tab.count(css(".pulled")) == 1
  expect tool_names(tab) == "Turn Hunt" and tab.address() == old_link
}

test "every choice asks about the drawing that a link hides, and a no leaves the visit as it was" {
  set_time_limit(120s)
  tab = visit_with_a_drawing()
  tab.click("Hunt")
  unplug(tab, "lamp")
  before = all_of_the_visit(tab)
  for label in choices(tab) {
    for key in ["enter", "escape"] {
      choose_new(tab, label)
      expect is_asking(tab) and tab.has_text(role(:dialog), "yours has a drawing on it.")
      tab.press(key)
      expect not is_asking(tab) and all_of_the_visit(tab) == before
    }
  }

  tab.click("Draw your own")
  expect gear_count(tab) == 2
}

test "after a yes, Undo goes back to the friend's own sheet, and to no part of the visit" {
  set_time_limit(120s)
  tab = visit_with_a_drawing()
  drawing = tab.stored(:local, "invention")
  tab.click("Hunt")
  unplug(tab, "motor")
  tab.click("Hide it again")
  choose_new(tab, "Blank sheet")
  tab.click("Replace")
  expect_visit_is_over(tab)
  expect gear_count(tab) == 0 and tab.is_disabled("Redo")
  tab.press("ctrl+z")
  expect gear_count(tab) == 2 and tab.is_disabled("Undo") and tool_names(tab) == six_tools
  expect tab.stored(:local, "invention") == drawing
}

test "a link to a sample doesn't keep New from asking about the friend's drawing" {
  set_time_limit(120s)
  tab = visit_with_a_drawing()
  tab.visit("/#{patent.to_link(Invention(Sample.heart.machine(), 7))}")
  choose_new(tab, "Blank sheet")
  expect is_asking(tab)
}

test "New asks about a drawing that another tab made during the visit, even unheard" {
  set_time_limit(120s)
  other = blank_sheet(browser: "other")
  drag(other, [(2000, 2000)])
  drawing = other.stored(:local, "invention")
  tab = blank_sheet()
  tab.visit(old_link)
  tab.store(:local, "invention", drawing, is_heard: each(true, false))
  choose_new(tab, "Blank sheet")
  expect is_asking(tab) and gear_count(tab) == 6
  tab.click("Replace")
  tab.click("Undo")
  expect gear_count(tab) == 1
}

test "New asks during a visit about a drawing that couldn't be saved, and Undo brings it back" {
  set_time_limit(120s)
  tab = blank_sheet()
  tab.set_storage_full(true)
  drag(tab, [(2000, 2000)])
  tab.visit(old_link)
  choose_new(tab, "Everlasting heart")
  tab.click("Replace")
  expect_visit_is_over(tab)
  tab.click("Undo")
  expect gear_count(tab) == 1
}

test "the question goes unanswered if the visit is left meanwhile" {
  set_time_limit(120s)
  tab = visit_with_a_drawing()
  drawing = tab.stored(:local, "invention")
  choose_new(tab, "Blank sheet")
  expect is_asking(tab)
  if each(true, false) { tab.back() } else { tab.visit("/#0.AQAAAAA") }
  expect not is_asking(tab) and tab.stored(:local, "invention") == drawing
}

test "a saved sheet that can't be read is told of when a visit ends, and is kept" {
  set_time_limit(120s)
  tab = open_tab(old_link)
  unread = `"AwAAAAAJAAkAAAAMAA=="`
  tab.store(:local, "invention", unread)
  choose_new(tab, "Blank sheet")
  expect tab.is_visible("Your saved sheet can't be read, so Undo gives a sample.")
  expect gear_count(tab) == 0 and tab.stored(:local, "invention.unread") == unread
  tab.click("Undo")
  expect gear_count(tab) == 48
}
