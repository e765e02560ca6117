// Save picture, whose file has to match what the page is showing.
import test_tabs { css, wait }
import ../helpers/measuring { clashes, teeth_turned }
import ../helpers/pictures { pictured_axles, pictured_gears, pictured_parts, pictured_size }
import ../helpers/reading { drawn_gears, gear_count, seen_at, watch }
import ../helpers/steps {
  belted_lines, blank_sheet, drag, find_plug, save_picture, send_to_friend, wire, with_long_line,
}

with test_tabs

test "Save picture names its file, and says how to see it run" {
  tab = with_long_line()
  tab.click("Save picture")
  expect tab.downloads().map(file => file.name) == ["perpetual-motion.svg"]
  expect tab.is_visible("Saved. Open it in a browser to see it run.")
}

test "the saved picture has each gear in its place, turning at its own rate, and the cord at its fixed place" {
  set_time_limit(120s)
  tab = blank_sheet()
  expect tab.is_disabled("Save picture")
  drag(tab, [(2000, 3000), (7000, 3000)])
  drag(tab, [(9000, 6000)])
  driver = each(0, 1)
  wire(tab, drawn_gears(tab)[driver].place)
  file = save_picture(tab)
  groups = pictured_parts(file)
  gears = drawn_gears(tab)
  expect groups.size == gears.size
  for i, gear in gears {
    expect groups[i].contains("translate({gear.place.0} {gear.place.1})")
    turn = if i % 2 == driver { 360 } else { -360 }
    expect groups[i].contains("to=\"{turn}\" dur=\"{gear.teeth * 400}ms\"") == (i < gears.size - 1)
  }

  expect clashes(pictured_gears(file, 0)) == []
  expect file.contains(`<path d="M11000 7200v7200"`)

  // Each gear turns the way that it does on the screen.
  tab.set_frame_rate(10)
  wait(5s)
  pictured = teeth_turned(pictured_gears(file, 0), pictured_gears(file, 200))
  for i, teeth in watch(tab) { expect teeth.is_near(pictured[i], 0.01) }
}

test "the saved picture is the same after the cord is hidden again, and for a friend" {
  set_time_limit(120s)
  tab = belted_lines()
  first = save_picture(tab)
  expect first.split_text(`stroke="#1d1611"`).list().size - 1 == 1
  find_plug(tab)
  expect save_picture(tab) == first
  tab.click("Hide it again")
  expect save_picture(tab) == first
  expect save_picture(send_to_friend(tab)) == first
}

test "a T that's drawn on an upright phone is saved upright, and lies down once the window is wide" {
  set_time_limit(120s)
  tab = blank_sheet()
  tab.set_frame_rate(10)
  tab.resize(390, 844)
  drag(tab, [(1000, 2000), (6200, 2000)])
  bar = gear_count(tab)
  drag(tab, [(3600, 2000), (3600, 10000)])
  tall = save_picture(tab)
  expect pictured_size(tall) == (7600.0, 12400.0)
  axles = pictured_axles(tall)
  expect axles[..bar].all(axle => axle.y.is_near(2000.0, 50.0))
  expect axles.size > bar + 5
    and axles[bar..].all(axle => axle.x.is_near(3600.0, 100.0) and axle.y > 2400.0)

  wait(5s)
  pictured = teeth_turned(pictured_gears(tall, 0), pictured_gears(tall, 200))
  for i, teeth in watch(tab) {
    expect teeth.abs() > 0.4 and teeth.is_near(pictured[i], 0.01)
  }

  tab.resize(1280, 800)
  wide = save_picture(tab)
  expect pictured_size(wide) == (12400.0, 7600.0)
  expect pictured_axles(wide)[..bar].all(axle => axle.x.is_near(2000.0, 50.0))
}

test "in any shape of window, the saved picture has the sheet's shape and each gear where it's seen" {
  set_time_limit(240s)
  maker = belted_lines()
  tab = if each(true, false) { maker } else { send_to_friend(maker) }
  tab.set_frame_rate(4)
  for (across, down) in [(390, 844), (844, 390), (700, 700), (701, 700), (900, 1400), (1280, 800)] {
    tab.resize(across, down)
    file = save_picture(tab)
    (paper, size) = (tab.bounding_box(css("#sheet")), pictured_size(file))
    seen = ((size.0 - 400.0).to_int_clamped(), (size.1 - 400.0).to_int_clamped())
    expect (F64(seen.0) / F64(seen.1)).is_near(paper.width / paper.height, 0.01)
    axles = pictured_axles(file)
    expect axles.size == 14
    for i, axle in axles {
      (x, y) = seen_at(tab, ".gear:nth-child({i + 1}) > circle:last-child", seen)
      expect axle.x.is_near(x, 30.0) and axle.y.is_near(y, 30.0)
    }
  }
}
