// Reads the page back, and goes only by what it has drawn.
import test_tabs { BrowserTab, css, wait }
import ../art/shapes
import ./measuring { DrawnBelt, DrawnGear, drawn_belt, expect_belts_in_step, turned_in_step }

pub fn message(tab: BrowserTab) -> List<Text> { tab.texts(css(".message p")) }

pub fn is_asking(tab: BrowserTab) -> Bool { tab.is_visible("Replace your drawing?") }

pub fn tool_names(tab: BrowserTab) -> Text { tab.texts(css(".tools button")).join(" ") }

pub fn tool_in_hand(tab: BrowserTab) -> List<Text> { tab.texts(css(".tools [aria-pressed=true]")) }

// What shows, the address, the saved sheet and the motor's cord.
pub fn snapshot(tab: BrowserTab) -> (Text, Text, Text?, Text) {
  (tab.screen(), tab.address(), tab.stored(:local, "invention"), motor_route(tab))
}

// How the four cords lie, while Hunt is chosen.
pub fn routes(tab: BrowserTab) -> List<Text?> {
  ["motor", "lamp", "kettle", "radio"].map(
    name => tab.attribute(css(".x-ray .{name} > .cord"), "d")
  )
}

// How the motor's cord lies, while Wire or Hunt is chosen.
pub fn motor_route(tab: BrowserTab) -> Text {
  tab.attribute(css(".motor > .cord"), "d") else panic("the cord has no route")
}

// The numbers in a transform such as "translate(10 20)".
pub fn transform_of(tab: BrowserTab, selector: Str) -> List<F64> {
  transform = tab.attribute(css(selector), "transform") else panic("it has no transform")
  (inside, _) = (transform.cut('(').1 else "").cut(')')
  inside.split(' ').list().map(number => number.to_float() else panic("that isn't a number"))
}

pub fn place_of(tab: BrowserTab, selector: Str) -> (Int, Int) {
  numbers = transform_of(tab, selector)
  (numbers[0].to_int_clamped(), numbers[1].to_int_clamped())
}

// Where the middle of something is, from the top left of the sheet as it's seen.
pub fn seen_at(tab: BrowserTab, selector: Str, seen: (Int, Int)) -> (F64, F64) {
  (paper, box) = (tab.bounding_box(css("#sheet")), tab.bounding_box(css(selector)))
  (
    (box.x + box.width / 2.0 - paper.x) / paper.width * F64(seen.0),
    (box.y + box.height / 2.0 - paper.y) / paper.height * F64(seen.1),
  )
}

pub fn gear_count(tab: BrowserTab) -> Int { tab.count(css(".gear")) }

pub fn drawn_gears(tab: BrowserTab) -> List<DrawnGear> {
  List.filled_by(gear_count(tab), i => {
    selector = ".gear:nth-child({i + 1})"
    label = tab.attribute(css(selector), "data-teeth") else ""
    teeth = label.to_int() else panic("it has no teeth")
    expect tab.attribute(css("{selector} > path"), "d") == shapes.body(teeth)
    DrawnGear {
      place: place_of(tab, selector),
      teeth,
      degrees: transform_of(tab, "{selector} > path")[0],
    }
  })
}

// The place and the tooth count of each gear.
pub fn wheels(tab: BrowserTab) -> List<((Int, Int), Int)> {
  drawn_gears(tab).map(gear => (gear.place, gear.teeth))
}

pub fn drawn_belts(tab: BrowserTab) -> List<DrawnBelt> {
  List.filled_by(tab.count(css(".belts .belt")), i => {
    stitches = css(".belts .belt:nth-child({i + 1}) .stitches")
    drawn_belt(name => tab.attribute(stitches, name) else panic("it has no {name}"))
  })
}

// Whether each belt is crossed, going by the way that it winds round its two pulleys.
pub fn crossings(tab: BrowserTab) -> List<Bool> {
  drawn_belts(tab).map(belt => {
    (points, last) = (belt.course, belt.course.size - 2)
    bends = [0, last - 2].map(i => (points[i + 1] - points[i]).cross(points[i + 2] - points[i + 1]))
    (bends[0] > 0.0) != (bends[1] > 0.0)
  })
}

// Watches the machine for a fifth of a second, in which the motor can turn half a tooth.
pub fn watch(tab: BrowserTab) -> List<F64> {
  (before, belts) = (drawn_gears(tab), drawn_belts(tab))
  wait(200ms)
  turned = turned_in_step(before, drawn_gears(tab))
  expect_belts_in_step(belts, drawn_belts(tab), before, turned)
  turned
}

// Which way each gear is turning: "+" for clockwise, "-" for counterclockwise and "0" for neither.
pub fn directions(tab: BrowserTab) -> Text {
  watch(tab).map(teeth => if teeth > 0.0 { "+" } else if teeth < 0.0 { "-" } else { "0" }).join("")
}
