// Measures how gears and belts fit and move, whether they were read from the page or a picture.
import ../rules/sheet { Point }

pub data DrawnGear { place: (Int, Int), teeth: Int, degrees: F64 }

// `course` is the line that's stroked, and `shift` is how far along it the stitches have slid,
// which is known only up to their `spacing`.
pub data DrawnBelt { course: List<Point>, spacing: F64, shift: F64 }

pub fn drawn_belt(attribute: fn(Str) -> Text) -> DrawnBelt {
  numbers = numbers_in(attribute("d").replace("M", "").replace("L", " "))
  DrawnBelt {
    course: List.filled_by(numbers.size / 2, i => sheet.point(numbers[2 * i], numbers[2 * i + 1])),
    spacing: numbers_in(attribute("stroke-dasharray")).sum(),
    shift: -numbers_in(attribute("stroke-dashoffset"))[0],
  }
}

pub fn numbers_in(text: Str) -> List<F64> {
  text.split(' ').list().map(word => word.to_float() else panic("{word} isn't a number"))
}

// How many teeth each gear has turned clockwise. None may have made half a turn.
pub fn teeth_turned(before: [DrawnGear], after: [DrawnGear]) -> List<F64> {
  List.filled_by(before.size, i => {
    degrees = (after[i].degrees - before[i].degrees + 180.0).floor_mod(360.0) - 180.0
    degrees / 360.0 * F64(before[i].teeth)
  })
}

// The pairs of gears whose teeth reach each other.
pub fn contacts(gears: [DrawnGear]) -> List<(Int, Int)> {
  var found = List<(Int, Int)>()
  for j, b in gears {
    for i, a in gears[..j] {
      span = F64(b.place.0 - a.place.0).hypot(F64(b.place.1 - a.place.1))
      if span <= F64(22 * (a.teeth + b.teeth) + 2 * 36) { found.push((i, j)) }
    }
  }

  found
}

// How many teeth there are from a gear's first, clockwise to where it faces another.
fn teeth_to_contact(gear: DrawnGear, other: DrawnGear) -> F64 {
  bearing = F64(other.place.1 - gear.place.1).atan2(F64(other.place.0 - gear.place.0))
  (bearing.to_degrees() - gear.degrees) / 360.0 * F64(gear.teeth)
}

// The contacts where a tooth misses its gap by more than the play of 0.04 teeth, and some rounding.
pub fn clashes(gears: [DrawnGear]) -> List<(Int, Int)> {
  contacts(gears).filter(((i, j)) => {
    sum = teeth_to_contact(gears[i], gears[j]) + teeth_to_contact(gears[j], gears[i])
    not sum.floor_mod(1.0).is_near(0.5, 0.042)
  })
}

// Expects every contact to fit at both moments, and its gears to have turned against each other
// tooth for tooth. Returns how many teeth each gear has turned.
pub fn turned_in_step(before: [DrawnGear], after: [DrawnGear]) -> List<F64> {
  expect clashes(before) == [] and clashes(after) == []
  turned = teeth_turned(before, after)
  for (i, j) in contacts(before) { expect turned[i].is_near(-turned[j], 0.002) }
  turned
}

// How many teeth clockwise a belt has carried the pulley of each gear that it goes round, by place.
// It may not have moved by half a stitch.
fn carried_by(before: DrawnBelt, after: DrawnBelt, gears: [DrawnGear]) -> Map<(Int, Int), F64> {
  half = before.spacing / 2.0
  teeth = ((after.shift - before.shift + half).floor_mod(before.spacing) - half) / 69.115
  var carried = Map<(Int, Int), F64>()
  for gear in gears {
    axle = sheet.point(F64(gear.place.0), F64(gear.place.1))
    wrap = before.course
      .map(point => point - axle)
      .filter(arm => arm.length().is_near(F64(11 * gear.teeth), 0.2))
    if wrap.size > 2 {
      carried[gear.place] = if wrap[0].cross(wrap[1]) > 0.0 { teeth } else { -teeth }
    }
  }

  carried
}

// Expects each belt to go round two gears, and to have travelled just as they have turned.
pub fn expect_belts_in_step(
  before: [DrawnBelt],
  after: [DrawnBelt],
  gears: [DrawnGear],
  turned: [F64],
) {
  for i, belt in before {
    carried = carried_by(belt, after[i], gears)
    expect carried.size == 2
    for j, gear in gears {
      if carried.get(gear.place) is some(teeth) { expect teeth.is_near(turned[j], 0.003) }
    }
  }
}
