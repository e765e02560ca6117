// Steps and questions that the page's tests share. They go only by what the page has drawn.
import test_tabs { BrowserTab, css, open_blank_tab, wait }
import ./art/shapes
import ./rules/sheet { Point }

pub fn open_on_device(address: Str, browser: Str, has_touch: Bool) -> BrowserTab {
  tab = open_blank_tab(browser: browser)
  if has_touch { tab.add_touch_screen() }
  tab.visit(address)
  tab
}

pub fn blank_sheet(browser: Str = "tab", has_touch: Bool = false) -> BrowserTab {
  tab = open_on_device("/", browser, has_touch)
  tab.click("New")
  tab.click("Blank sheet")
  tab
}

pub fn choose_new(tab: BrowserTab, label: Str) {
  tab.click("New")
  tab.click(label)
}

pub fn is_asking(tab: BrowserTab) -> Bool { tab.is_visible("Replace your drawing?") }

// A link of six gears, from before links began with a count. Its cord is on the fourth.
pub const old_link = "/#AX/1AAMH0Au4AAAaAAuaC7gB9BIBDyILuAH0FwAS1gu4AAAUARbMC7gB9BoAGmoLuAAAEAE="

pub fn point_at(tab: BrowserTab, place: (Int, Int)) {
  tab.point_at(css("#sheet"), F64(place.0), F64(place.1))
}

// Presses at the first place, and drags through the others without letting go.
pub fn hold(tab: BrowserTab, places: [(Int, Int)]) {
  point_at(tab, places[0])
  tab.pointer_down()
  for place in places[1..] { point_at(tab, place) }
}

pub fn drag(tab: BrowserTab, places: [(Int, Int)]) {
  hold(tab, places)
  tab.pointer_up()
}

// Draws a loop that would have jammed, apart from the driven gear. That gives the longest message.
pub fn draw_idle_loop(tab: BrowserTab) {
  drag(tab, [(1500, 1500)])
  drag(tab, [(5000, 4500), (6900, 4500), (5950, 2855), (5000, 4500)])
}

// An upper line of ten gears, whose first is wired, and a lower one of four. The Belt is chosen.
pub fn two_lines_to_belt() -> BrowserTab {
  tab = blank_sheet()
  tab.set_frame_rate(10)
  drag(tab, [(1500, 1500), (10500, 1500)])
  drag(tab, [(2000, 5000), (5000, 5000)])
  tab.click("Wire")
  drag(tab, [(1500, 1500)])
  tab.click("Belt")
  tab
}

// The same, with a belt from the first gear to the third of the lower line.
pub fn belted_lines() -> BrowserTab {
  tab = two_lines_to_belt()
  drag(tab, [(1500, 1500), (4072, 5000)])
  tab
}

// Whether each belt is crossed, going by the way that it winds round its two pulleys.
pub fn crossings(tab: BrowserTab) -> List<Bool> {
  drawn_belts(tab).map(belt => {
    (points, last) = (belt.course, belt.course.size - 2)
    bends = [0, last - 2].map(i => (points[i + 1] - points[i]).cross(points[i + 2] - points[i + 1]))
    (bends[0] > 0.0) != (bends[1] > 0.0)
  })
}

// Which way each gear is turning: "+" for clockwise, "-" for counterclockwise and "0" for neither.
pub fn directions(tab: BrowserTab) -> Text {
  watch(tab).map(teeth => if teeth > 0.0 { "+" } else if teeth < 0.0 { "-" } else { "0" }).join("")
}

pub fn save_picture(tab: BrowserTab) -> Text {
  tab.click("Save picture")
  tab.downloads().last()?.text() else panic("nothing was saved")
}

pub fn message(tab: BrowserTab) -> List<Text> { tab.texts(css(".message p")) }

// The first click only brings the lens there, if it was far away.
pub fn unplug(tab: BrowserTab, appliance: Str) {
  for _ in 0..2 { drag(tab, [place_of(tab, ".{appliance} .outlet")]) }
}

// How the four cords lie, while Hunt is chosen.
pub fn routes(tab: BrowserTab) -> List<Text?> {
  ["motor", "lamp", "kettle", "radio"].map(
    name => tab.attribute(css(".x-ray .{name} > .cord"), "d")
  )
}

// Closes the maker's tab, and opens its link in another browser.
pub fn send_to_friend(tab: BrowserTab, has_touch: Bool = false) -> BrowserTab {
  tab.click("Share")
  code = tab.value("Link").cut('#').1 else panic("the link has no machine")
  tab.close()
  open_on_device("/#{code}", "friend", has_touch)
}

// The numbers in a transform such as "translate(10 20)".
pub fn transform_of(tab: BrowserTab, selector: Str) -> List<F64> {
  transform = tab.attribute(css(selector), "transform") else panic("it has no transform")
  (inside, _) = (transform.cut('(').1 else "").cut(')')
  inside.split(' ').list().map(number => number.to_float() else panic("that isn't a number"))
}

pub fn place_of(tab: BrowserTab, selector: Str) -> (Int, Int) {
  numbers = transform_of(tab, selector)
  (numbers[0].to_int_clamped(), numbers[1].to_int_clamped())
}

pub data DrawnGear { place: (Int, Int), teeth: Int, degrees: F64 }

pub fn gear_count(tab: BrowserTab) -> Int { tab.count(css(".gear")) }

pub fn drawn_gears(tab: BrowserTab) -> List<DrawnGear> {
  List.filled_by(gear_count(tab), i => {
    selector = ".gear:nth-child({i + 1})"
    label = tab.attribute(css(selector), "data-teeth") else ""
    teeth = label.to_int() else panic("it has no teeth")
    expect tab.attribute(css("{selector} > path"), "d") == shapes.body(teeth)
    DrawnGear {
      place: place_of(tab, selector),
      teeth,
      degrees: transform_of(tab, "{selector} > path")[0],
    }
  })
}

// How many teeth each gear has turned clockwise. None may have made half a turn.
pub fn teeth_turned(before: [DrawnGear], after: [DrawnGear]) -> List<F64> {
  List.filled_by(before.size, i => {
    degrees = (after[i].degrees - before[i].degrees + 180.0).floor_mod(360.0) - 180.0
    degrees / 360.0 * F64(before[i].teeth)
  })
}

// The pairs of gears whose teeth reach each other.
pub fn contacts(gears: [DrawnGear]) -> List<(Int, Int)> {
  var found = List<(Int, Int)>()
  for j, b in gears {
    for i, a in gears[..j] {
      span = F64(b.place.0 - a.place.0).hypot(F64(b.place.1 - a.place.1))
      if span <= F64(22 * (a.teeth + b.teeth) + 2 * 36) { found.push((i, j)) }
    }
  }

  found
}

// How many teeth there are from a gear's first, clockwise to where it faces another.
fn teeth_to_contact(gear: DrawnGear, other: DrawnGear) -> F64 {
  bearing = F64(other.place.1 - gear.place.1).atan2(F64(other.place.0 - gear.place.0))
  (bearing.to_degrees() - gear.degrees) / 360.0 * F64(gear.teeth)
}

// The contacts where a tooth misses its gap by more than the play of 0.04 teeth, and some rounding.
pub fn clashes(gears: [DrawnGear]) -> List<(Int, Int)> {
  contacts(gears).filter(((i, j)) => {
    sum = teeth_to_contact(gears[i], gears[j]) + teeth_to_contact(gears[j], gears[i])
    not sum.floor_mod(1.0).is_near(0.5, 0.042)
  })
}

// Expects every contact to fit at both moments, and its gears to have turned against each other
// tooth for tooth. Returns how many teeth each gear has turned.
pub fn turned_in_step(before: [DrawnGear], after: [DrawnGear]) -> List<F64> {
  expect clashes(before) == [] and clashes(after) == []
  turned = teeth_turned(before, after)
  for (i, j) in contacts(before) { expect turned[i].is_near(-turned[j], 0.002) }
  turned
}

// Watches the machine for a fifth of a second, in which the motor can turn half a tooth.
pub fn watch(tab: BrowserTab) -> List<F64> {
  (before, belts) = (drawn_gears(tab), drawn_belts(tab))
  wait(200ms)
  turned = turned_in_step(before, drawn_gears(tab))
  expect_belts_in_step(belts, drawn_belts(tab), before, turned)
  turned
}

// `course` is the line that's stroked, and `shift` is how far along it the stitches have slid,
// which is known only up to their `spacing`.
pub data DrawnBelt { course: List<Point>, spacing: F64, shift: F64 }

fn drawn_belt(attribute: fn(Str) -> Text) -> DrawnBelt {
  numbers = numbers_in(attribute("d").replace("M", "").replace("L", " "))
  DrawnBelt {
    course: List.filled_by(numbers.size / 2, i => sheet.point(numbers[2 * i], numbers[2 * i + 1])),
    spacing: numbers_in(attribute("stroke-dasharray")).sum(),
    shift: -numbers_in(attribute("stroke-dashoffset"))[0],
  }
}

fn numbers_in(text: Str) -> List<F64> {
  text.split(' ').list().map(word => word.to_float() else panic("{word} isn't a number"))
}

pub fn drawn_belts(tab: BrowserTab) -> List<DrawnBelt> {
  List.filled_by(tab.count(css(".belts .belt")), i => {
    stitches = css(".belts .belt:nth-child({i + 1}) .stitches")
    drawn_belt(name => tab.attribute(stitches, name) else panic("it has no {name}"))
  })
}

// How many teeth clockwise a belt has carried the pulley of each gear that it goes round, by place.
// It may not have moved by half a stitch.
fn carried_by(before: DrawnBelt, after: DrawnBelt, gears: [DrawnGear]) -> Map<(Int, Int), F64> {
  half = before.spacing / 2.0
  teeth = ((after.shift - before.shift + half).floor_mod(before.spacing) - half) / 69.115
  var carried = Map<(Int, Int), F64>()
  for gear in gears {
    axle = sheet.point(F64(gear.place.0), F64(gear.place.1))
    wrap = before.course
      .map(point => point - axle)
      .filter(arm => arm.length().is_near(F64(11 * gear.teeth), 0.2))
    if wrap.size > 2 {
      carried[gear.place] = if wrap[0].cross(wrap[1]) > 0.0 { teeth } else { -teeth }
    }
  }

  carried
}

// Expects each belt to go round two gears, and to have travelled just as they have turned.
pub fn expect_belts_in_step(
  before: [DrawnBelt],
  after: [DrawnBelt],
  gears: [DrawnGear],
  turned: [F64],
) {
  for i, belt in before {
    carried = carried_by(belt, after[i], gears)
    expect carried.size == 2
    for j, gear in gears {
      if carried.get(gear.place) is some(teeth) { expect teeth.is_near(turned[j], 0.003) }
    }
  }
}

pub fn circle(x: Int, y: Int, radius: Int) -> List<(Int, Int)> {
  List.filled_by(49, step => {
    offset = sheet.polar(F64(radius), F64(step) * 7.5.to_radians())
    (x + offset.x.round().to_int_clamped(), y + offset.y.round().to_int_clamped())
  })
}

// What's after the first `start`, up to the next `end`.
pub fn between(text: Str, start: Str, end: Str) -> Text {
  rest = text.cut_text(start).1 else panic("there's no {start}")
  rest.cut_text(end).0
}

fn number_between(text: Str, start: Str, end: Str) -> F64 {
  between(text, start, end).to_float() else panic("there's no number after {start}")
}

// The markup of each gear of a saved picture, and then of each belt.
pub fn pictured_parts(file: Str) -> List<Text> {
  between(file, `<g id="sheet"`, "</g>\n</svg>").split_text("<g ").list()[1..].map(part => part)
}

// The gears of a saved picture, once it has run for some milliseconds.
pub fn pictured_gears(file: Str, time: Int) -> List<DrawnGear> {
  outlines = List.filled_by(19, i => shapes.body(8 + i))
  file.split_text("<g transform").list()[1..].map(group => {
    place = between(group, "translate(", ")").split(' ').list().filter_map(word => word.to_int())
    outline = outlines.find(between(group, `<path d="`, `"`)) else panic("that isn't a gear")
    DrawnGear {
      place: (place[0], place[1]),
      teeth: 8 + outline,
      degrees: number_between(group, "rotate(", ")") + animated_degrees(group, time),
    }
  })
}

// The width and height of a saved picture.
pub fn pictured_size(file: Str) -> (F64, F64) {
  box = numbers_in(between(file, `viewBox="`, `"`))
  (box[2], box[3])
}

// Where a saved picture shows each axle, from the top left of its paper, which 200 of desk
// surround.
pub fn pictured_axles(file: Str) -> List<Point> {
  expect file.contains(`viewBox="-200 -200 `)
  axles = pictured_gears(file, 0).map(gear => sheet.point(F64(gear.place.0), F64(gear.place.1)))
  transform = between(file, `<g id="sheet" transform="`, `"`)
  angle = number_between(transform, "rotate(", ")").to_radians()
  shift = if transform.starts_with("translate(") {
    numbers_in(between(transform, "(", ")"))
  } else {
    [0.0, 0.0]
  }

  axles.map(
    axle => sheet.point(shift[0], shift[1])
      + sheet.polar(axle.length(), axle.y.atan2(axle.x) + angle)
  )
}

// The belts of a saved picture, once it has run for some milliseconds.
pub fn pictured_belts(file: Str, time: Int) -> List<DrawnBelt> {
  file.split_text(`<g class="belt"`).list()[1..].map(group => {
    belt = drawn_belt(name => between(group, " {name}=\"", `"`))
    if not group.contains("<animate ") { return belt }
    animation = between(between(group, "stroke-dasharray", "</path>"), "<animate ", "/>")
    expect animation.contains(`attributeName="stroke-dashoffset" from="0"`)
    expect animation.contains(`repeatCount="indefinite"`)
    period = number_between(animation, `dur="`, `ms"`)
    slid = number_between(animation, `to="`, `"`) * F64(time).floor_mod(period) / period
    DrawnBelt { ..belt, shift: -slid }
  })
}

fn animated_degrees(group: Str, time: Int) -> F64 {
  if not group.contains("<animateTransform") { return 0.0 }

  // It has to be inside the outline, add to the starting angle, and go on for ever.
  animation = between(between(group, "<path ", "</path>"), "<animateTransform", "/>")
  expect animation.contains(`attributeName="transform" type="rotate" additive="sum" from="0"`)
  expect animation.contains(`repeatCount="indefinite"`)
  period = number_between(animation, `dur="`, `ms"`)
  number_between(animation, `to="`, `"`) * F64(time).floor_mod(period) / period
}
