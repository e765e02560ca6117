// The sheet that's kept in the browser.
import test_tabs
import ../helpers/reading { gear_count }
import ../helpers/steps { blank_sheet, drag }

with test_tabs

test "a drawing outlasts a reload and a damaged link, and two tabs share it" {
  (tab, other) = (blank_sheet(), blank_sheet())
  drag(tab, [(9000, 6000)])
  drag(other, [(3000, 3000)])
  tab.visit("/#AAAA")
  tab.reload()
  expect gear_count(tab) == 2 and tab.is_visible("That link is damaged, so here's your own sheet.")
}

test "a saved sheet that can't be read is told of, and isn't drawn over" {
  set_time_limit(120s)
  tab = blank_sheet()

  // One is in a format that's newer than this page, and the other is too short for its belts.
  unread = each(`"AwAAAAAJAAkAAAAMAA=="`, `"AgAAAAAJAAkAAAAMAA=="`)
  tab.store(:local, "invention", unread)
  tab.reload()
  told = tab.screen()
  drag(tab, [(500, 500)])
  expect tab.stored(:local, "invention.unread") == unread
  expect told.contains("Your saved sheet can't be read, so here's a sample.")
  tab.reload()
  expect not tab.screen().contains("can't be read")
}
