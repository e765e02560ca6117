// Where the parts of the page are, in windows of many sizes.
import test_tabs { BoundingBox, BrowserTab, css, open_tab }
import ../helpers { blank_sheet, drag, drawn_gears }

with test_tabs

// Layout is in fractions of a pixel, so edges that meet may cross by a little.
fn shrunk(box: BoundingBox) -> BoundingBox {
  BoundingBox { x: box.x + 0.1, y: box.y + 0.1, width: box.width - 0.2, height: box.height - 0.2 }
}

fn is_inside(box: BoundingBox, outer: BoundingBox) -> Bool {
  inner = shrunk(box)
  outer.x <= inner.x
    and inner.x + inner.width <= outer.x + outer.width
    and outer.y <= inner.y
    and inner.y + inner.height <= outer.y + outer.height
}

fn box_of(tab: BrowserTab, selector: Str) -> BoundingBox { tab.bounding_box(css(selector)) }

// Every gear and plug is on the sheet, so this holds whatever is drawn.
test "the whole caption shows beside the sheet, in a wide window or a tall one" {
  set_time_limit(120s)
  tab = open_tab("/")
  for (width, height) in [
    (1280, 800), (2560, 1440), (844, 390), (640, 320), (700, 700), (768, 1024), (390, 800),
    (320, 568),
  ] {
    tab.resize(width, height)
    caption = box_of(tab, ".caption")
    expect not shrunk(caption).overlaps(box_of(tab, "#sheet"))
    expect is_inside(caption, box_of(tab, ".desk"))
      and not tab.overflows_horizontally(css(".caption"))

    // That's a line of type that's large enough to read.
    expect box_of(tab, ".caption b").height >= 12.0
  }
}

fn window(width: Int, height: Int) -> BoundingBox {
  BoundingBox { x: 0.0, y: 0.0, width: F64(width), height: F64(height) }
}

test "a phone that's held sideways shows the tools, and a click puts a gear under it" {
  set_time_limit(120s)
  tab = blank_sheet()
  for (width, height) in [(844, 390), (740, 340), (640, 320)] {
    tab.resize(width, height)
    expect tab.bounding_boxes(css(".tools button"))
      .all(tool => is_inside(tool, window(width, height)))

    // That was its width before the tools moved beside it.
    if width == 844 { expect box_of(tab, "#sheet").width >= 378.7 }
    drag(tab, [(6000, 3600)])
    expect drawn_gears(tab).map(gear => gear.place) == [(6000, 3600)]
    tab.click("Undo")
  }
}
