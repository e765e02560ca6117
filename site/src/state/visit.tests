// Sharing a link, opening it, and what a friend can do there.
import test_tabs { css, open_tab }
import ../helpers/machines { long_line }
import ../helpers/reading { drawn_gears, gear_count, message, place_of, tool_in_hand }
import ../helpers/steps { blank_sheet, drag, find_plug, link_of, send_to_friend }

with test_tabs

test "Share needs a gear, Copy link copies just the link, and that challenges a friend" {
  set_time_limit(120s)
  tab = blank_sheet()
  expect tab.is_disabled("Share")
  expect message(tab) == ["The sheet is blank. Draw any line, and it fills with gears."]
  drag(tab, long_line)
  tab.click("Share")
  tab.click("Copy link")
  expect tab.copied() == tab.value("Link") and tab.is_visible("Copied.")
  tab.click("Close")
  expect message(send_to_friend(tab))
    == ["They say it runs forever. Turn any gear, or hunt for a plug."]
}

test "a link shows a friend the same machine and plug, and leaves their own sheet alone" {
  set_time_limit(120s)
  tab = blank_sheet()
  drag(tab, [(2000, 3000), (7000, 3000)])
  tab.click("Hunt")
  link = link_of(tab)
  friend = blank_sheet(browser: "friend")
  drag(friend, [(9000, 6000)])
  friend.visit(link)
  expect gear_count(friend) == gear_count(tab)
  friend.click("Hunt")
  expect place_of(friend, ".motor .outlet") == place_of(tab, ".motor .outlet")
  drag(friend, [place_of(friend, ".motor .outlet")])
  friend.click("Hide it again")
  friend.click("Draw your own")
  expect gear_count(friend) == 1
}

test "a friend can only turn and hunt, isn't shown the cord, and saves nothing" {
  set_time_limit(120s)
  tab = blank_sheet()
  drag(tab, [(2000, 3000), (4000, 3000)])
  link = link_of(tab)

  // They arrive with the tool that shows the cord, and with changes of their own to undo.
  friend = blank_sheet(browser: "friend")
  drag(friend, [(9000, 6000)])
  friend.click("Wire")
  all_tools: List<Text> = ["Draw", "Belt", "Erase", "Wire", "Turn", "Hunt"]
  own_buttons = ["Undo", "Redo", "Share"]
  expect friend.texts(css(".tools button")) == all_tools and friend.count(css(".confession")) == 1
  expect own_buttons.all(label => friend.is_visible(label))
  saved = friend.stored_keys(:local).map(key => friend.stored(:local, key))

  friend.visit(link)
  expect friend.texts(css(".tools button")) == ["Turn", "Hunt"]
  expect tool_in_hand(friend) == ["Turn"]
  expect friend.count(css(".wiring")) == 0
    and not own_buttons.any(label => friend.is_visible(label))
  drag(friend, [(6000, 5000), (9000, 5000)])
  friend.press("ctrl+z")
  expect drawn_gears(friend).map(gear => gear.place) == drawn_gears(tab).map(gear => gear.place)

  find_plug(friend)
  friend.click("Hide it again")
  expect saved.size > 0
  expect friend.stored_keys(:local).map(key => friend.stored(:local, key)) == saved

  friend.click("Draw your own")
  expect friend.texts(css(".tools button")) == all_tools and gear_count(friend) == 1
}

test "a link that has lost its end is damaged, and isn't a smaller machine" {
  tab = open_tab("/")
  link = link_of(tab)
  friend = blank_sheet(browser: "friend")
  friend.visit(link.first_bytes(link.size - 33))
  expect gear_count(friend) == 0
  expect friend.is_visible("That link is damaged, so here's your own sheet.")
}
