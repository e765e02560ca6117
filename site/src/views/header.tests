// When New asks before it replaces the sheet, and what each answer does.
import test_tabs { BrowserTab, role }
import ../helpers { blank_sheet, drag, gear_count }

with test_tabs

fn choose_new(tab: BrowserTab, label: Str) {
  tab.click("New")
  tab.click(label)
}

fn is_asking(tab: BrowserTab) -> Bool { tab.is_visible("Replace your drawing?") }

test "New asks before it replaces a drawing, which Escape keeps and Undo brings back" {
  set_time_limit(120s)
  tab = blank_sheet()
  drag(tab, [(1500, 1500), (10500, 1500)])
  tab.reload()
  choose_new(tab, "Blank sheet")
  expect gear_count(tab) == 10 and is_asking(tab)
  expect tab.has_text(
    role(:dialog),
    "Only one sheet is kept. Share makes a link that would keep this one.",
  )
  expect tab.is_focused("Keep it")
  tab.press("escape")
  expect not is_asking(tab)
  tab.reload()
  expect gear_count(tab) == 10

  choose_new(tab, "Blank sheet")
  tab.click("Replace")
  expect gear_count(tab) == 0 and not is_asking(tab)
  tab.click("Undo")
  expect gear_count(tab) == 10
}
