// Where the parts of the page are, in windows of many sizes.
import test_tabs { BoundingBox, BrowserTab, css, open_tab, role }
import ../helpers/reading { drawn_gears, tool_names }
import ../helpers/steps {
  blank_sheet, drag, draw_idle_loop, find_plug, old_link, open_on_device, send_to_friend,
}

with test_tabs

// Layout is in fractions of a pixel, so edges that meet may cross by a little.
fn shrunk(box: BoundingBox) -> BoundingBox {
  BoundingBox { x: box.x + 0.1, y: box.y + 0.1, width: box.width - 0.2, height: box.height - 0.2 }
}

fn is_inside(box: BoundingBox, outer: BoundingBox) -> Bool {
  inner = shrunk(box)
  outer.x <= inner.x
    and inner.x + inner.width <= outer.x + outer.width
    and outer.y <= inner.y
    and inner.y + inner.height <= outer.y + outer.height
}

fn box_of(tab: BrowserTab, selector: Str) -> BoundingBox { tab.bounding_box(css(selector)) }

// Every gear and plug is on the sheet, so this holds whatever is drawn.
test "the whole caption shows beside the sheet, in a wide window or a tall one" {
  set_time_limit(120s)
  tab = open_tab("/")
  for (width, height) in [
    (1280, 800), (2560, 1440), (844, 390), (640, 320), (700, 700), (768, 1024), (390, 800),
    (320, 568),
  ] {
    tab.resize(width, height)
    caption = box_of(tab, ".caption")
    expect not shrunk(caption).overlaps(box_of(tab, "#sheet"))
    expect is_inside(caption, box_of(tab, ".desk"))
      and not tab.overflows_horizontally(css(".caption"))

    // That's a line of type that's large enough to read.
    expect box_of(tab, ".caption b").height >= 12.0
  }
}

fn window(width: Int, height: Int) -> BoundingBox {
  BoundingBox { x: 0.0, y: 0.0, width: F64(width), height: F64(height) }
}

test "a phone that's held sideways shows the tools, and a click puts a gear under it" {
  set_time_limit(120s)
  tab = blank_sheet()
  for (width, height) in [(844, 390), (740, 340), (640, 320)] {
    tab.resize(width, height)
    expect tab.bounding_boxes(css(".tools button"))
      .all(tool => is_inside(tool, window(width, height)))

    // The tools go beside the sheet, and have to leave it this much.
    if width == 844 { expect box_of(tab, "#sheet").width >= 378.7 }
    drag(tab, [(6000, 3600)])
    expect drawn_gears(tab).map(gear => gear.place) == [(6000, 3600)]
    tab.click("Undo")
  }
}

// The wide ones are the smallest, the largest, and those on each side of a change of layout.
fn windows() -> List<(Int, Int)> {
  var sizes: List<(Int, Int)> = [(844, 390), (740, 340), (390, 800), (360, 640), (320, 568)]
  for width in [640, 800, 801, 960, 961, 2560] {
    for height in [320, 448, 449, width - 1] { sizes.push((width, height)) }
  }

  sizes
}

test "in any window, every part shows whole and none covers another, for the maker or a friend" {
  set_time_limit(240s)
  (is_friend, is_solved) = (each(false, true), each(false, true))

  // A touch screen gets larger buttons.
  has_touch = each(false, true)
  maker = blank_sheet(has_touch: has_touch)
  draw_idle_loop(maker)
  tab = if is_friend { send_to_friend(maker, has_touch: has_touch) } else { maker }
  if is_solved {
    find_plug(tab)
    expect tab.is_visible("Hide it again")
  }

  expect_all_to_show_whole(tab, is_friend, is_solved)
}

test "every part still shows whole when a gap is told of while the plug is out" {
  set_time_limit(240s)
  tab = blank_sheet(has_touch: each(false, true))
  drag(tab, [(10000, 2000), (1500, 2000), (1500, 3200), (10000, 3200)])
  find_plug(tab)
  tab.click("Draw")
  drag(tab, [(5000, 2000), (5000, 3200)])
  expect tab.has_text(css(".message"), "so there's a gap.")
  expect_all_to_show_whole(tab, is_friend: false, is_solved: true)
}

fn expect_all_to_show_whole(tab: BrowserTab, is_friend: Bool, is_solved: Bool) {
  tab.set_frame_rate(4)
  for (width, height) in windows() {
    tab.resize(width, height)
    parts =
      tab.bounding_boxes(css("h1, header button, #sheet, .caption, footer button, .message p"))
    expect parts.size == (if is_friend { 10 } else { 16 }) + (if is_solved { 1 } else { 0 })
    for i, part in parts {
      expect is_inside(part, window(width, height))
      expect not parts[..i].any(other => other.overlaps(shrunk(part)))
    }

    // The desk cuts off whatever is outside it.
    desk = box_of(tab, ".desk")
    expect is_inside(desk, window(width, height))
    expect tab.bounding_boxes(css("#sheet, .caption")).all(part => is_inside(part, desk))
    expect not box_of(tab, ".message p").overlaps(shrunk(desk))
    expect not tab.overflows_horizontally(css("html, footer button, .message p"))
    expect tool_names(tab) == if is_friend { "Turn Hunt" } else { "Draw Belt Erase Wire Turn Hunt" }
  }
}

test "the sheet stays put when the message and the caption change" {
  set_time_limit(120s)
  (width, height) = each((640, 320), (640, 449), (1280, 800))
  tab = blank_sheet()
  tab.resize(width, height)
  sheet = box_of(tab, "#sheet")
  draw_idle_loop(tab)
  expect tab.has_text(css(".message"), "even number. 7 gears") and box_of(tab, "#sheet") == sheet
  find_plug(tab)
  expect tab.is_visible("Hide it again") and box_of(tab, "#sheet") == sheet
}

test "the six tools and their names fit, at least 32 pixels tall, in very narrow or short windows" {
  set_time_limit(120s)
  tab = blank_sheet(has_touch: each(false, true))
  for (width, height) in [(260, 568), (300, 568), (568, 300), (480, 320), (961, 300)] {
    tab.resize(width, height)
    tools = tab.bounding_boxes(css(".tools button"))
    expect tools.size == 6 and not tab.overflows_horizontally(css(".tools button"))
    expect tools.all(tool => is_inside(tool, window(width, height)) and tool.height >= 32.0)
  }
}

test "a friend's top bar and New's choices show whole, down to 226 pixels wide" {
  set_time_limit(120s)
  tab = open_on_device(old_link, "friend", has_touch: each(false, true))
  tab.set_frame_rate(4)
  for (width, height) in [
    (640, 320), (320, 568), (353, 568), (280, 568), (226, 568), (568, 300), (480, 320),
  ] {
    tab.resize(width, height)
    bar = tab.bounding_boxes(css("h1, header button"))
    expect bar.size == 5
    for i, part in bar {
      expect not bar[..i].any(other => other.overlaps(shrunk(part)))
    }

    tab.click("New")
    choices = tab.bounding_boxes(role(:menuitem))
    expect choices.size == 5 and not tab.overflows_horizontally(css("html"))
    rest = tab.bounding_boxes(css(".desk, footer button, .message p"))
    expect (bar + choices + rest).all(part => is_inside(part, window(width, height)))
    tab.press("escape")
  }
}
