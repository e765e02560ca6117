// What a person does on the page. Places are in the units of the sheet as it's seen.
import test_tabs { BrowserTab, css, open_blank_tab }
import ../rules/sheet
import ./machines { long_line, short_line }
import ./reading { place_of }

// A link in the old form, with no count. It has six gears, and its cord is on the fourth.
pub const old_link = "/#AX/1AAMH0Au4AAAaAAuaC7gB9BIBDyILuAH0FwAS1gu4AAAUARbMC7gB9BoAGmoLuAAAEAE="

pub fn open_on_device(address: Str, browser: Str, has_touch: Bool) -> BrowserTab {
  tab = open_blank_tab(browser: browser)
  if has_touch { tab.add_touch_screen() }
  tab.visit(address)
  tab
}

pub fn blank_sheet(browser: Str = "tab", has_touch: Bool = false) -> BrowserTab {
  tab = open_on_device("/", browser, has_touch)
  choose_new(tab, "Blank sheet")
  tab
}

// Returns the tab, and the size of its sheet as it's seen, which is what `drag` goes by.
pub fn in_either_window() -> (BrowserTab, (Int, Int)) {
  (window, seen) = each(((1280, 800), (12000, 7200)), ((390, 800), (7200, 12000)))
  tab = blank_sheet()
  tab.resize(window.0, window.1)
  expect tab.attribute(css("#sheet"), "viewBox") == "0 0 {seen.0} {seen.1}"
  (tab, seen)
}

pub fn choose_new(tab: BrowserTab, label: Str) {
  tab.click("New")
  tab.click(label)
}

pub fn point_at(tab: BrowserTab, place: (Int, Int)) {
  tab.point_at(css("#sheet"), F64(place.0), F64(place.1))
}

// Presses at the first place, and drags through the others without letting go.
pub fn hold(tab: BrowserTab, places: [(Int, Int)]) {
  point_at(tab, places[0])
  tab.pointer_down()
  for place in places[1..] { point_at(tab, place) }
}

pub fn drag(tab: BrowserTab, places: [(Int, Int)]) {
  hold(tab, places)
  tab.pointer_up()
}

pub fn tap(tab: BrowserTab, place: (Int, Int)) {
  tab.finger_down(css("#sheet"), F64(place.0), F64(place.1))
  tab.finger_up()
}

pub fn circle(x: Int, y: Int, radius: Int) -> List<(Int, Int)> {
  List.filled_by(49, step => {
    offset = sheet.polar(F64(radius), F64(step) * 7.5.to_radians())
    (x + offset.x.round().to_int_clamped(), y + offset.y.round().to_int_clamped())
  })
}

pub fn wire(tab: BrowserTab, place: (Int, Int)) {
  tab.click("Wire")
  drag(tab, [place])
}

// Chooses Wire, to see which gear has the cord.
pub fn wired_place(tab: BrowserTab) -> (Int, Int) {
  tab.click("Wire")
  place_of(tab, ".motor .appliance")
}

pub fn with_long_line() -> BrowserTab {
  tab = blank_sheet()
  tab.set_frame_rate(10)
  drag(tab, long_line)
  tab
}

// Draws a loop that would have jammed, apart from the driven gear. That gives the longest message.
pub fn draw_idle_loop(tab: BrowserTab) {
  drag(tab, [(1500, 1500)])
  drag(tab, [(5000, 4500), (6900, 4500), (5950, 2855), (5000, 4500)])
}

// The long line and the short one, with Wire in hand and the cord on the gear at `wired`.
pub fn two_lines(wired: (Int, Int) = (1500, 1500)) -> BrowserTab {
  tab = with_long_line()
  drag(tab, short_line)
  wire(tab, wired)
  tab
}

// The same, with Belt in hand and a belt from the first gear to the third of the short line.
pub fn belted_lines() -> BrowserTab {
  tab = two_lines()
  tab.click("Belt")
  drag(tab, [(1500, 1500), (4072, 5000)])
  tab
}

// The first click only brings the lens there, if it was far away.
pub fn unplug(tab: BrowserTab, appliance: Str) {
  for _ in 0..2 { drag(tab, [place_of(tab, ".{appliance} .outlet")]) }
}

pub fn find_plug(tab: BrowserTab) {
  tab.click("Hunt")
  unplug(tab, "motor")
}

pub fn save_picture(tab: BrowserTab) -> Text {
  tab.click("Save picture")
  tab.downloads().last()?.text() else panic("nothing was saved")
}

// The address in Share's box, from its path on.
pub fn link_of(tab: BrowserTab) -> Text {
  tab.click("Share")
  code = tab.value("Link").cut('#').1 else panic("the link has no machine")
  tab.click("Close")
  "/#{code}"
}

// Closes the maker's tab, and opens its link in another browser.
pub fn send_to_friend(tab: BrowserTab, has_touch: Bool = false) -> BrowserTab {
  link = link_of(tab)
  tab.close()
  open_on_device(link, "friend", has_touch)
}
