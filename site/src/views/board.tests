// Where things land on the screen, in a wide window and in a tall one that turns the sheet.
import test_tabs { BrowserTab, css, wait }
import ../helpers/measuring { teeth_turned }
import ../helpers/pictures { pictured_axles, pictured_gears, pictured_size }
import ../helpers/reading { drawn_gears, gear_count, watch }
import ../helpers/steps { belted_lines, blank_sheet, drag, hold, point_at, save_picture, send_to_friend }

with test_tabs

// Returns the tab, and the size of its sheet as it's seen, which is what `drag` goes by.
fn in_either_window() -> (BrowserTab, (Int, Int)) {
  (window, seen) = each(((1280, 800), (12000, 7200)), ((390, 800), (7200, 12000)))
  tab = blank_sheet()
  tab.resize(window.0, window.1)
  expect tab.attribute(css("#sheet"), "viewBox") == "0 0 {seen.0} {seen.1}"
  (tab, seen)
}

// Where the middle of something is, from the top left of the sheet as it's seen.
fn seen_at(tab: BrowserTab, selector: Str, seen: (Int, Int)) -> (F64, F64) {
  (paper, box) = (tab.bounding_box(css("#sheet")), tab.bounding_box(css(selector)))
  (
    (box.x + box.width / 2.0 - paper.x) / paper.width * F64(seen.0),
    (box.y + box.height / 2.0 - paper.y) / paper.height * F64(seen.1),
  )
}

test "a gear is drawn, turned and erased under the pointer" {
  set_time_limit(120s)
  (tab, seen) = in_either_window()
  drag(tab, [(1500, 5000), (5000, 5000)])
  for i in 1..=gear_count(tab) {
    (x, y) = seen_at(tab, ".gear:nth-child({i}) > circle:last-child", seen)
    expect y.is_near(5000.0, 30.0)
      and if i == 1 { x.is_near(1500.0, 30.0) } else { 2000.0 < x < 5300.0 }
  }

  // That's an eighth of a turn clockwise, for a gear of 26 teeth.
  tab.click("Turn")
  hold(tab, [(1900, 5000)])
  before = drawn_gears(tab)
  point_at(tab, (1800, 5300))
  expect teeth_turned(before, drawn_gears(tab))[0].is_near(3.25, 0.3)
  tab.pointer_up()

  tab.click("Erase")
  drag(tab, [(1500, 5000)])
  expect drawn_gears(tab).map(gear => gear.place) == before[1..].map(gear => gear.place)
}

test "each arrow key moves the tool the way that it points" {
  set_time_limit(120s)
  (tab, seen) = in_either_window()
  tab.focus(css("#sheet"))
  tab.press("left")
  for (key, across, down) in [
    ("right", 200.0, 0.0), ("down", 0.0, 200.0), ("left", -200.0, 0.0), ("up", 0.0, -200.0),
  ] {
    from = seen_at(tab, ".cursor", seen)
    tab.press(key)
    to = seen_at(tab, ".cursor", seen)
    expect (to.0 - from.0).is_near(across, 30.0) and (to.1 - from.1).is_near(down, 30.0)
  }
}

test "the mouse still draws after Space has been pressed on the sheet" {
  tab = blank_sheet()
  tab.focus(css("#sheet"))
  tab.press("space")
  drag(tab, [(2000, 6000), (7000, 6000)])
  expect drawn_gears(tab).count(gear => gear.place.1 == 6000) >= 5
  expect tab.count(css(".trail")) == 0
}

type Device = keys | mouse | finger

// Begins a line in the middle of the sheet, where the keys' tool is, and takes it to the right.
fn begin_line(tab: BrowserTab, device: Device) {
  match device {
    :keys => {
      point_at(tab, (6000, 3600))
      tab.press("space")
      for _ in 0..10 { tab.press("right") }
    }
    :mouse => hold(tab, [(6000, 3600), (8000, 3600)])
    :finger => {
      tab.finger_down(css("#sheet"), 6000.0, 3600.0)
      tab.finger_move(css("#sheet"), 8000.0, 3600.0)
    }
  }
}

test "a line follows only the device that began it, and isn't lost if another is used" {
  set_time_limit(120s)
  (device, other) = each(
    (Device.keys, Device.mouse),
    (Device.keys, Device.finger),
    (Device.mouse, Device.keys),
    (Device.finger, Device.keys),
    (Device.finger, Device.mouse),
  )
  tab = blank_sheet()
  drag(tab, [(1000, 1000)])
  tab.focus(css("#sheet"))
  begin_line(tab, device)
  match other {
    :keys => for _ in 0..5 { tab.press("down") }
    :mouse => point_at(tab, (8000, 6000))
    :finger => {
      tab.finger_down(css("#sheet"), 1000.0, 1000.0)
      tab.finger_up()
    }
  }

  match device {
    :keys => if other == :mouse { tab.press("space") }
    :mouse => tab.pointer_up()
    :finger => tab.finger_up()
  }

  line = drawn_gears(tab)[1..]
  expect line.size >= 3 and line.all(gear => (gear.place.1 - 3600).abs() <= 10)
  expect tab.count(css(".trail")) == 0
}

test "a gear that the eraser has turned red is erased, though the rub turns back" {
  tab = blank_sheet()
  drag(tab, [(2000, 3000), (5000, 3000)])
  gears = drawn_gears(tab)
  tab.click("Erase")

  // The first gear's teeth reach up to 2392.
  hold(tab, [(2000, 1500), (2000, 2450)])
  expect tab.count(css(".doomed")) == 1
  point_at(tab, (2000, 1500))
  tab.pointer_up()
  expect drawn_gears(tab).map(gear => gear.place) == gears[1..].map(gear => gear.place)
}

test "a line along the bottom of the sheet leaves the caption clear" {
  set_time_limit(120s)
  (tab, seen) = in_either_window()
  drag(tab, [(1000, seen.1 - 400), (seen.0 - 1000, seen.1 - 400)])
  if seen.0 == 12000 { expect gear_count(tab) == 15 }
  (paper, caption) = (tab.bounding_box(css("#sheet")), tab.bounding_box(css(".caption")))
  for i, gear in drawn_gears(tab) {
    (_, y) = seen_at(tab, ".gear:nth-child({i + 1}) > circle:last-child", seen)
    lowest_tooth = y + F64(22 * gear.teeth + 36)
    expect paper.y + lowest_tooth / F64(seen.1) * paper.height <= caption.y
  }
}

test "a T that's drawn on an upright phone is saved upright, and lies down once the window is wide" {
  set_time_limit(120s)
  tab = blank_sheet()
  tab.set_frame_rate(10)
  tab.resize(390, 844)
  drag(tab, [(1000, 2000), (6200, 2000)])
  bar = gear_count(tab)
  drag(tab, [(3600, 2000), (3600, 10000)])
  tall = save_picture(tab)
  expect pictured_size(tall) == (7600.0, 12400.0)
  axles = pictured_axles(tall)
  expect axles[..bar].all(axle => axle.y.is_near(2000.0, 50.0))
  expect axles.size > bar + 5
    and axles[bar..].all(axle => axle.x.is_near(3600.0, 100.0) and axle.y > 2400.0)

  wait(5s)
  pictured = teeth_turned(pictured_gears(tall, 0), pictured_gears(tall, 200))
  for i, teeth in watch(tab) {
    expect teeth.abs() > 0.4 and teeth.is_near(pictured[i], 0.01)
  }

  tab.resize(1280, 800)
  wide = save_picture(tab)
  expect pictured_size(wide) == (12400.0, 7600.0)
  expect pictured_axles(wide)[..bar].all(axle => axle.x.is_near(2000.0, 50.0))
}

test "in any shape of window, the saved picture has the sheet's shape and each gear where it's seen" {
  set_time_limit(240s)
  maker = belted_lines()
  tab = if each(true, false) { maker } else { send_to_friend(maker) }
  tab.set_frame_rate(4)
  for (across, down) in [(390, 844), (844, 390), (700, 700), (701, 700), (900, 1400), (1280, 800)] {
    tab.resize(across, down)
    file = save_picture(tab)
    (paper, size) = (tab.bounding_box(css("#sheet")), pictured_size(file))
    seen = ((size.0 - 400.0).to_int_clamped(), (size.1 - 400.0).to_int_clamped())
    expect (F64(seen.0) / F64(seen.1)).is_near(paper.width / paper.height, 0.01)
    axles = pictured_axles(file)
    expect axles.size == 14
    for i, axle in axles {
      (x, y) = seen_at(tab, ".gear:nth-child({i + 1}) > circle:last-child", seen)
      expect axle.x.is_near(x, 30.0) and axle.y.is_near(y, 30.0)
    }
  }
}
