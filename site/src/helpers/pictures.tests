// Reads a saved picture as a browser would, and goes only by what's in the file.
import ../art/shapes
import ../rules/sheet { Point }
import ./measuring { DrawnBelt, DrawnGear, drawn_belt, numbers_in }

// What's after the first `start`, up to the next `end`.
pub fn between(text: Str, start: Str, end: Str) -> Text {
  rest = text.cut_text(start).1 else panic("there's no {start}")
  rest.cut_text(end).0
}

fn number_between(text: Str, start: Str, end: Str) -> F64 {
  between(text, start, end).to_float() else panic("there's no number after {start}")
}

// The markup of each gear of a saved picture, and then of each belt.
pub fn pictured_parts(file: Str) -> List<Text> {
  between(file, `<g id="sheet"`, "</g>\n</svg>").split_text("<g ").list()[1..].map(part => part)
}

// The gears of a saved picture, once it has run for some milliseconds.
pub fn pictured_gears(file: Str, time: Int) -> List<DrawnGear> {
  outlines = List.filled_by(19, i => shapes.body(8 + i))
  file.split_text("<g transform").list()[1..].map(group => {
    place = between(group, "translate(", ")").split(' ').list().filter_map(word => word.to_int())
    outline = outlines.find(between(group, `<path d="`, `"`)) else panic("that isn't a gear")
    DrawnGear {
      place: (place[0], place[1]),
      teeth: 8 + outline,
      degrees: number_between(group, "rotate(", ")") + animated_degrees(group, time),
    }
  })
}

fn animated_degrees(group: Str, time: Int) -> F64 {
  if not group.contains("<animateTransform") { return 0.0 }

  // It has to be inside the outline, add to the starting angle, and go on for ever.
  animation = between(between(group, "<path ", "</path>"), "<animateTransform", "/>")
  expect animation.contains(`attributeName="transform" type="rotate" additive="sum" from="0"`)
  expect animation.contains(`repeatCount="indefinite"`)
  period = number_between(animation, `dur="`, `ms"`)
  number_between(animation, `to="`, `"`) * F64(time).floor_mod(period) / period
}

// The width and height of a saved picture.
pub fn pictured_size(file: Str) -> (F64, F64) {
  box = numbers_in(between(file, `viewBox="`, `"`))
  (box[2], box[3])
}

// Where a saved picture shows each axle, from the top left of its paper, which 200 of desk
// surround.
pub fn pictured_axles(file: Str) -> List<Point> {
  expect file.contains(`viewBox="-200 -200 `)
  axles = pictured_gears(file, 0).map(gear => sheet.point(F64(gear.place.0), F64(gear.place.1)))
  axles.map(axle => transformed(axle, between(file, `<g id="sheet" transform="`, `"`)))
}

// Where a browser would draw a place, under a rotation that may follow a translation.
pub fn transformed(place: Point, transform: Str) -> Point {
  angle = number_between(transform, "rotate(", ")").to_radians()
  shift = if transform.starts_with("translate(") {
    numbers_in(between(transform, "(", ")"))
  } else {
    [0.0, 0.0]
  }

  sheet.point(shift[0], shift[1]) + sheet.polar(place.length(), place.y.atan2(place.x) + angle)
}

// The belts of a saved picture, once it has run for some milliseconds.
pub fn pictured_belts(file: Str, time: Int) -> List<DrawnBelt> {
  file.split_text(`<g class="belt"`).list()[1..].map(group => {
    belt = drawn_belt(name => between(group, " {name}=\"", `"`))
    if not group.contains("<animate ") { return belt }
    animation = between(between(group, "stroke-dasharray", "</path>"), "<animate ", "/>")
    expect animation.contains(`attributeName="stroke-dashoffset" from="0"`)
    expect animation.contains(`repeatCount="indefinite"`)
    period = number_between(animation, `dur="`, `ms"`)
    slid = number_between(animation, `to="`, `"`) * F64(time).floor_mod(period) / period
    DrawnBelt { ..belt, shift: -slid }
  })
}
