// A gesture from its press to its release, by a mouse, a finger or the keys.
import test_tabs { BrowserTab, css }
import ../helpers/reading { drawn_gears, gear_count }
import ../helpers/steps { blank_sheet, drag, hold, point_at }

with test_tabs

test "a line is sketched while it's drawn, and fills with gears when the pen lifts" {
  tab = blank_sheet()
  hold(tab, [(2000, 3000), (9000, 3000)])
  sketched = tab.count(css(".sketch circle"))
  expect sketched >= 7 and gear_count(tab) == 0
  tab.pointer_up()
  expect gear_count(tab) == sketched and tab.count(css(".sketch circle")) == 0
  expect drawn_gears(tab).all(gear => (gear.place.1 - 3000).abs() <= 10)
}

test "a second finger doesn't disturb a stroke, and an interrupted stroke leaves nothing" {
  tab = blank_sheet()
  sheet = css("#sheet")
  tab.finger_down(sheet, 2000.0, 3000.0)
  tab.finger_down(sheet, 2000.0, 6000.0, finger: 2)
  tab.finger_move(sheet, 5000.0, 6000.0, finger: 2)
  tab.finger_up(finger: 2)
  tab.finger_move(sheet, 6000.0, 3000.0)
  tab.finger_up()
  drawn = drawn_gears(tab)
  expect drawn.size >= 4 and drawn.all(gear => (gear.place.1 - 3000).abs() <= 10)

  tab.finger_down(sheet, 2000.0, 5000.0)
  tab.finger_move(sheet, 6000.0, 5000.0)
  tab.cancel_touch()
  expect gear_count(tab) == drawn.size and tab.count(css(".trail")) == 0
}

test "the mouse still draws after Space has been pressed on the sheet" {
  tab = blank_sheet()
  tab.focus(css("#sheet"))
  tab.press("space")
  drag(tab, [(2000, 6000), (7000, 6000)])
  expect drawn_gears(tab).count(gear => gear.place.1 == 6000) >= 5
  expect tab.count(css(".trail")) == 0
}

type Device = keys | mouse | finger

// Begins a line in the middle of the sheet, where the keys' tool is, and takes it to the right.
fn begin_line(tab: BrowserTab, device: Device) {
  match device {
    :keys => {
      point_at(tab, (6000, 3600))
      tab.press("space")
      for _ in 0..10 { tab.press("right") }
    }
    :mouse => hold(tab, [(6000, 3600), (8000, 3600)])
    :finger => {
      tab.finger_down(css("#sheet"), 6000.0, 3600.0)
      tab.finger_move(css("#sheet"), 8000.0, 3600.0)
    }
  }
}

test "a line follows only the device that began it, and isn't lost if another is used" {
  set_time_limit(120s)
  (device, other) = each(
    (Device.keys, Device.mouse),
    (Device.keys, Device.finger),
    (Device.mouse, Device.keys),
    (Device.finger, Device.keys),
    (Device.finger, Device.mouse),
  )
  tab = blank_sheet()
  drag(tab, [(1000, 1000)])
  tab.focus(css("#sheet"))
  begin_line(tab, device)
  match other {
    :keys => for _ in 0..5 { tab.press("down") }
    :mouse => point_at(tab, (8000, 6000))
    :finger => {
      tab.finger_down(css("#sheet"), 1000.0, 1000.0)
      tab.finger_up()
    }
  }

  match device {
    :keys => if other == :mouse { tab.press("space") }
    :mouse => tab.pointer_up()
    :finger => tab.finger_up()
  }

  line = drawn_gears(tab)[1..]
  expect line.size >= 3 and line.all(gear => (gear.place.1 - 3600).abs() <= 10)
  expect tab.count(css(".trail")) == 0
}
