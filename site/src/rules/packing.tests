import math
import random
import ../helpers/machines { two_trains }
import ./belt { Belt }
import ./doodles { circle, curve, lines }
import ./gap { meshes_between }
import ./sheet { distance }

fn drawn(trails: [List<Point>]) -> Packed {
  var packed = Packed { machine: Machine() }
  for trail in trails { packed = pack(packed.machine, trail) }
  packed
}

fn train_count(machine: Machine) -> Int { Set.of(machine.gears.map(gear => gear.train)).size }

// Each mesh or belt beyond those of a tree makes one loop.
fn loop_count(machine: Machine) -> Int {
  meshes = List.filled_by(machine.gears.size, i => machine.neighbors(i).size).sum() / 2
  meshes + machine.belts.size - (machine.gears.size - train_count(machine))
}

fn marks(packed: Packed) -> List<Point> {
  packed.meetings.filter_map(meeting => if meeting is :gap(middle) { middle } else { none })
}

// How much paper shows at a mark. It's none unless that's on bare paper, midway between two gears.
fn width_at(mark: Point, machine: Machine) -> F64? {
  if machine.gears.any(gear => gear.wheel.distance_to(mark) <= 0.0) { return none }
  for i, a in machine.gears {
    for b in machine.gears[..i] {
      width = distance(a.wheel.center(), b.wheel.center())
        - F64(22 * (a.wheel.teeth + b.wheel.teeth) + 2 * 36)
      if [a, b].all(gear => gear.wheel.distance_to(mark).is_near(width / 2.0, 0.01)) {
        return width
      }
    }
  }

  none
}

// How far the barest part of a line is from the nearest teeth. What's off the sheet doesn't count.
fn farthest_from_gears(trail: [Point], machine: Machine) -> F64 {
  var farthest = 0.0
  for i, to in trail {
    from = trail[max(i - 1, 0)]
    steps = (distance(from, to) / 50.0).to_int_clamped() + 1
    for step in 0..=steps {
      point = from.mix(to, F64(step) / F64(steps))
      if not (0.0 <= point.x <= 12000.0 and 0.0 <= point.y <= 7200.0) { continue }
      var nearest = F64.infinity()
      for gear in machine.gears { nearest = min(nearest, gear.wheel.distance_to(point)) }
      farthest = max(farthest, nearest)
    }
  }

  farthest
}

const across = lines([(1000, 3000), (11000, 3000)])

test "a straight line fills from end to end with large gears that all mesh" {
  machine = drawn([across]).machine
  wheels = machine.gears.map(gear => gear.wheel)
  expect train_count(machine) == 1
  expect wheels.all(wheel => wheel.y == 3000)
  expect wheels[..wheels.size - 1].all(wheel => wheel.teeth >= 16)
  expect machine.gear_at(sheet.point(F64(each(10..=108)) * 100.0, 3000.0)) is not none
}

test "gears shrink as a spiral tightens" {
  spiral =
    curve(along => sheet.point(6000.0, 3600.0) + sheet.polar(3000.0 - 2600.0 * along, 12.0 * along))
  teeth = drawn([spiral]).machine.gears.map(gear => gear.wheel.teeth)
  expect teeth[..5].all(count => count >= 16)
  expect teeth[teeth.size - 4..].all(count => count == 8)
}

test "a line that starts on a gear, or near one, meshes with it" {
  before = drawn([across]).machine
  after = pack(before, lines([(each(40..60) * 100, each(3000, 3500)), (5000, 6500)])).machine
  expect after.gears.size >= before.gears.size + 3 and train_count(after) == 1
}

test "a dot is one gear, and a line off the sheet is none" {
  expect drawn([lines([each((3000, 3000), (0, 0), (12000, 7200))])]).machine.gears.size == 1
  expect drawn([lines([(-500, -100), (13000, -100)]), []]).machine.gears.is_empty()
}

test "tracing a line again adds nothing" {
  expect drawn([across, across]).machine == drawn([across]).machine
}

fn is_ring(machine: Machine) -> Bool {
  counts = List.filled_by(machine.gears.size, i => machine.neighbors(i).size)
  train_count(machine) == 1 and counts.all(count => count == 2)
}

test "a circle of any size closes into a ring with an even number of gears" {
  var meetings = List<Meeting>()
  for radius in 500..=3000 by 100 {
    packed = drawn([circle(6000.0, 3600.0, F64(radius))])
    expect is_ring(packed.machine) and packed.machine.gears.size % 2 == 0
    meetings.extend(packed.meetings)
  }

  expect meetings.size == 26 and meetings.has(:closed) and meetings.has(:recounted)
}

test "a line that crosses another meshes with it on both sides" {
  x = each(0..12) * 170 + 4000
  packed = drawn([across, lines([(x, 600), (x + each(0, 3000), 6500)])])

  // There's no meeting if a gear of the chain happens to mesh just where it falls.
  expect packed.meetings.all(meeting => meeting == :linked) and train_count(packed.machine) == 1
  expect packed.machine.gears.any(gear => gear.wheel.y < 1000)
  expect packed.machine.gears.any(gear => gear.wheel.y > 6000)
}

test "a line across the hole that an erased gear left mends it" {
  ring = drawn([circle(6000.0, 3600.0, each(900.0, 2500.0))]).machine
  hole = each(2..10)
  patch = [ring.gears[hole - 1], ring.gears[hole + 1]].map(gear => gear.wheel.center())
  expect is_ring(pack(ring.without(hole), patch).machine)
}

// A looping line, such as a hand might make.
fn scribble(edit rng: random.Rng) -> List<Point> {
  center = sheet.point(3500.0 + 5000.0 * rng.float(), 3000.0 + 1200.0 * rng.float())
  (start, slow, fast) = (6.0 * rng.float(), 2.0 + 4.0 * rng.float(), 24.0 * rng.float() - 12.0)
  curve(
    along => center + sheet.polar(1800.0, start + slow * along) + sheet.polar(700.0, fast * along)
  )
}

test "scribbles are covered with gears, and most of their crossings mesh" {
  set_time_limit(120s)
  var rng = random.new(1)
  var meetings = List<Meeting>()
  for _ in 0..30 {
    var machine = Machine()
    for _ in 0..4 {
      trail = scribble(edit rng)
      packed = pack(machine, trail)
      machine = packed.machine
      meetings.extend(packed.meetings)
      expect trail.all(point => not machine.gears_near(point, 500.0).is_empty())
      for mark in marks(packed) {
        expect width_at(mark, machine) is some(width) and width >= 40.0
      }
    }
  }

  // Scribbles make many loops that are too cramped for any even number of gears.
  expect meetings.size > 100
  expect meetings.count(meeting => meeting is :gap(_)) * 3 < meetings.size
}

test "a loop that's too tight to close is left with a gap" {
  var gaps = 0
  for radius in 200..500 by 10 {
    ring = drawn([circle(6000.0, 3600.0, F64(radius))])
    [:gap(middle)] = ring.meetings else continue
    expect not is_ring(ring.machine) and ring.machine.gears_near(middle, 20.0).is_empty()
    wheels = ring.machine.gears.map(gear => gear.wheel)
    expect gap_between(wheels[0], wheels[wheels.size - 1]) >= 140.0
    gaps += 1
  }

  expect gaps > 0
}

test "a rung across a hairpin either closes the loop, or leaves a marked gap" {
  set_time_limit(120s)
  var closed = 0, cut_short = 0
  for apart in 1000..3000 by 100 {
    rails = drawn([
      lines([(10000, 2000), (1500, 2000), (1500, 2000 + apart), (10000, 2000 + apart)]),
    ]).machine
    for x in 5000..9000 by 340 {
      packed = pack(rails, lines([(x, 2000), (x, 2000 + apart)]))
      if loop_count(packed.machine) > loop_count(rails) {
        closed += 1
        continue
      }

      // Old gears stay where they are, but a rung with gears of its own stops well short.
      has_gears = packed.machine.gears.size > rails.gears.size
      expect marks(packed) is [mark, ..]
        and width_at(mark, packed.machine) is some(width)
        and width >= if has_gears { 140.0 } else { 40.0 }
      if has_gears { cut_short += 1 }
    }
  }

  expect closed > 150 and cut_short > 0
}

test "a roomy polygon closes into one loop with no gap, wherever its corners are" {
  (corners, radius, start) = (each(3..=6), each(1500.0, 2100.0, 3000.0), each(0.0, 0.4, 0.9))
  trail = List.filled_by(corners + 1, i => {
    sheet.point(6000.0, 3600.0) + sheet.polar(radius, start + math.tau * F64(i) / F64(corners))
  })

  packed = drawn([trail])
  expect loop_count(packed.machine) == 1 and train_count(packed.machine) == 1
  expect packed.meetings is [:closed] | [:recounted]
}

test "every loop of a roomy grid closes" {
  shift = each(0..8) * 70
  rows = [1500, 3600, 5700].map(y => lines([(1000, y), (11000, y + shift)]))
  columns = [2500, 6000, 9500].map(x => lines([(x + shift, 400), (x, 6800)]))
  machine = drawn(rows + columns).machine
  expect train_count(machine) == 1 and loop_count(machine) == 4
}

test "any lines leave the old gears in place" (trails: [[(u8, u8); 3]; 3]) {
  set_time_limit(120s)
  var machine = Machine()
  for trail in trails {
    after =
      pack(machine, lines(trail.map(((x, y)) => (Int(x) * 50 - 300, Int(y) * 30 - 200)))).machine
    expect after.gears[..machine.gears.size].map(gear => gear.wheel)
      == machine.gears.map(gear => gear.wheel)
    machine = after
  }
}

test "a line along the edge of the sheet is covered with gears that all mesh" {
  inset = each(0, 1, 100, 150, 211, 212, 300)
  trail = each(
    lines([(1000, inset), (11000, inset)]),
    lines([(11000, 7200 - inset), (1000, 7200 - inset)]),
    lines([(inset, 500), (inset, 6700)]),
    lines([(12000 - inset, 6700), (12000 - inset, 500)]),
  )
  machine = drawn([trail]).machine
  expect train_count(machine) == 1 and farthest_from_gears(trail, machine) < 200.0
  expect machine.gears.all(gear => Wheel.at(gear.wheel.center(), gear.wheel.teeth) is not none)
}

// As with a scribble, gears may cut a corner or stop short of an end, but by less than 500.
test "any straight line on the sheet is covered by one train" (from: Wheel, to: Wheel) {
  trail = [from.center(), to.center()]
  machine = drawn([trail]).machine
  expect train_count(machine) == 1 and farthest_from_gears(trail, machine) < 500.0
}

test "a line that goes round a corner of the sheet is one train" {
  inset = each(0, 100, 211)
  trail = lines([(inset, 3000), (inset, inset), (3000, inset)])
  machine = drawn([trail]).machine
  expect train_count(machine) == 1 and farthest_from_gears(trail, machine) < 500.0
}

test "a line that leaves the sheet and comes back has gears only where it's on the paper" {
  trail = lines([(2000, 3000), (2000, -900), (8000, -900), (8000, 3000)])
  machine = drawn([trail]).machine
  expect train_count(machine) == 2 and farthest_from_gears(trail, machine) < 500.0
  expect machine.gears.all(gear => gear.wheel.x == 2000 or gear.wheel.x == 8000)
}

test "a line that starts a little way from an old one, and crosses it, is driven all along" {
  packed = drawn([lines([(5744, 3381), (5415, 544)]), lines([(4654, 2546), (11119, 1817)])])
  expect train_count(packed.machine) == 1 and marks(packed).is_empty()
}

test "a line that doubles back beside itself leaves no gear on its own" {
  expect train_count(drawn([lines([(5557, 4634), (7530, 2253), (4587, 4222)])]).machine) == 1
}

test "a line that squeezes between two machines is one train" {
  before = drawn([lines([(6580, 4666), (4376, 6187)]), lines([(5612, 3716), (3238, 1654)])]).machine
  after = pack(before, lines([(3417, 4422), (8126, 3729)])).machine
  expect Set.of(after.gears[before.gears.size..].map(gear => gear.train)).size == 1
}

// Straight pieces between places in the middle of the sheet, where lines are sure to meet.
fn zigzag(edit rng: random.Rng, corners: Int) -> List<Point> {
  lines(List.filled_by(corners, _ => (4000 + rng.below(4001), 1600 + rng.below(4001))))
}

// How many trains there are among the gears that a line has added or passed over.
fn trains_along(trail: [Point], before: Machine, after: Machine) -> Int {
  crossed = Stroke(trail).points.filter_map(point => after.gear_at(point)).map(i => after.gears[i])
  Set.of((crossed + after.gears[before.gears.size..]).map(gear => gear.train)).size
}

test "a line is one train with all that it crosses, unless a mark shows where two old ones stay apart" {
  set_time_limit(120s)
  (line_count, corners, sheets) = each((1, 3, 2000), (2, 2, 1000), (5, 2, 150))
  var rng = random.new(7)
  for _ in 0..sheets {
    var machine = Machine()
    for _ in 0..line_count {
      trail = zigzag(edit rng, corners)
      packed = pack(machine, trail)
      expect trains_along(trail, machine, packed.machine) <= 1
        or (train_count(machine) > 1 and not marks(packed).is_empty())
      machine = packed.machine
    }
  }
}

test "a spike keeps its gears when the way back can't be joined" {
  spike = lines([(11628, 1143), (3507, 1392), (4094, 5746), (3937, 3816)])
  machine = drawn([lines([(1333, 648), (2625, 1853), (839, 97), (4891, 4222)]), spike]).machine
  expect farthest_from_gears(spike, machine) < 500.0
}

test "sharp zigzags are covered with gears, however they cross" {
  set_time_limit(120s)
  var rng = random.new(7)
  for _ in 0..1000 {
    var machine = Machine()
    for _ in 0..2 {
      trail = zigzag(edit rng, 4)
      machine = pack(machine, trail).machine
      expect farthest_from_gears(trail, machine) < 500.0
    }
  }
}

test "a line that leaves the sheet and comes back at a gear has no gap to mark" {
  old_line = lines([(8000, 700), (8000, 4000)])
  packed = drawn([old_line, lines([(2000, 3000), (2000, -900), (8000, -900), (8000, 700)])])
  expect marks(packed).size == 0
}

test "a rung that's joined at its second try has no mark" {
  rails = lines([(10000, 2000), (1500, 2000), (1500, 3450), (10000, 3450)])
  packed = drawn([rails, lines([(6445, 2000), (6445, 3450)])])
  expect loop_count(packed.machine) == 1 and marks(packed).size == 0
}

test "a rung gets a mark just when it doesn't close the loop" {
  set_time_limit(120s)
  for apart in 1000..2000 by 25 {
    rails = drawn([
      lines([(10000, 2000), (1500, 2000), (1500, 2000 + apart), (10000, 2000 + apart)]),
    ]).machine
    for x in 5000..9000 by 85 {
      packed = pack(rails, lines([(x, 2000), (x, 2000 + apart)]))
      expect marks(packed).is_empty() == (loop_count(packed.machine) > loop_count(rails))
    }
  }
}

test "every mark is by the line, even if that goes off the sheet and back" {
  set_time_limit(120s)
  var rng = random.new(7), count = 0
  for _ in 0..100 {
    var machine = Machine()
    for _ in 0..3 {
      trail = lines(List.filled_by(4, _ => (rng.below(14001) - 1000, rng.below(9001) - 900)))
      packed = pack(machine, trail)
      machine = packed.machine
      for mark in marks(packed) {
        expect Stroke(trail).points.any(point => distance(point, mark) < 700.0)
        count += 1
      }
    }
  }

  expect count > 50
}

test "a line that wobbles over the edge of the sheet is still one train" {
  (middle, swing, rate) = (each(0.0, 60.0, 140.0), each(50.0, 120.0, 200.0), each(10.0, 25.0, 50.0))
  trail =
    curve(along => sheet.point(1000.0 + 9000.0 * along, middle + swing * (rate * along).sin()))
  expect train_count(drawn([trail]).machine) == 1
}

// Any change to what the packer makes of a line changes the sum. That matters to users too, since
// a saved sample is known by the gears that its lines get.
test "160 random strokes give gears and news with a fixed checksum" {
  set_time_limit(120s)
  var rng = random.new(11), sum = 0
  for _ in 0..40 {
    var machine = Machine()
    for trail in [
      scribble(edit rng),
      zigzag(edit rng, 2),
      zigzag(edit rng, 4),
      scribble(edit rng),
    ] {
      packed = pack(machine, trail)
      machine = packed.machine
      var numbers: List<Int> = [packed.meetings.count(meeting => meeting == :recounted)]
      numbers.push(marks(packed).size)
      for gear in machine.gears {
        numbers.extend([gear.wheel.x, gear.wheel.y, gear.wheel.teeth, gear.ticks(1), gear.train])
      }

      for number in numbers { sum = (sum * 31 + number).floor_mod(1_000_000_007) }
    }
  }

  expect sum == 979_667_406
}

fn belted_trains(is_crossed: Bool) -> Machine {
  apart = two_trains()
  apart.plus_belt(Belt { from: apart.gears[0].wheel, to: apart.gears[12].wheel, is_crossed })
}

// Which gears turn the way that the first does.
fn with_first(machine: Machine) -> List<Bool> {
  machine.gears.map(gear => gear.spin == machine.gears[0].spin)
}

test "a line meshes with two that are belted, by a count that suits the belt" {
  is_crossed = each(false, true)
  before = belted_trains(is_crossed)
  packed = pack(before, lines([(4910, 5000), (5400, 1500)]))
  after = packed.machine
  expect after.belts == before.belts and with_first(after)[..14] == with_first(before)
  expect packed.meetings.has(:recounted) == not is_crossed and marks(packed).is_empty()
  expect meshes_between(after, 0, 12, 12) is some(meshes) and (meshes % 2 == 1) == is_crossed
}

test "wherever a line goes between two that are belted, it meshes with both" {
  set_time_limit(120s)
  before = belted_trains(each(false, true))
  for top in 1500..10500 by 450 {
    for bottom in 2000..5000 by 300 {
      joining = lines([(top, 1500), (bottom, 5000)])
      crossing = [1.3, -0.2].map(along => joining[0].mix(joining[1], along))
      for trail in [joining, crossing] {
        packed = pack(before, trail)
        expect train_count(packed.machine.without_belt(before.belts[0])) == 1
        expect marks(packed).is_empty() and with_first(packed.machine)[..14] == with_first(before)
      }
    }
  }
}

// Belts two gears of different trains, for as long as there are any.
fn belted_together(take machine: Machine, edit rng: random.Rng) -> Machine {
  while train_count(machine) > 1 {
    (a, b) = (rng.below(machine.gears.size), rng.below(machine.gears.size))
    if machine.gears[a].train == machine.gears[b].train { continue }
    (from, to) = (machine.gears[a].wheel, machine.gears[b].wheel)
    machine = machine.plus_belt(Belt { from, to, is_crossed: rng.below(2) == 0 })
  }

  machine
}

test "on a belted sheet a line meshes with all that it crosses or leaves a mark, and keeps the belts" {
  set_time_limit(120s)
  var rng = random.new(7), closed = 0
  for _ in 0..200 {
    var machine = Machine()
    for _ in 0..4 {
      trail = zigzag(edit rng, 2)
      packed = pack(machine, trail)
      expect packed.machine.belts == machine.belts
      expect with_first(packed.machine)[..machine.gears.size] == with_first(machine)
      expect trains_along(trail, machine, Machine.of(packed.machine.gears)) <= 1
        or not marks(packed).is_empty()
      if not machine.belts.is_empty() and packed.meetings.has(:recounted) { closed += 1 }
      machine = belted_together(packed.machine, edit rng)
    }
  }

  expect closed > 20
}

test "a loop through a belt that can't close is marked, even if a gear lies across the gap" {
  var machine = Machine()
  for (x, y, teeth) in [
    (7203, 4974, 26), (6438, 4378, 18), (5899, 3957, 13), (6270, 3112, 23), (7330, 2904, 26),
    (4755, 2718, 26), (5556, 2876, 11), (4242, 3436, 14),
  ] {
    machine = machine.plus_wheel(Wheel { x, y, teeth })
  }

  trail = lines([(5449, 4379), (5551, 2617)])
  (from, to) = (machine.gears[0].wheel, machine.gears[3].wheel)
  outcomes = [false, true].map(is_crossed => {
    packed = pack(machine.plus_belt(Belt { from, to, is_crossed }), trail)
    for mark in marks(packed) {
      expect width_at(mark, packed.machine) is some(width) and width >= 40.0
      expect Stroke(trail).points.any(point => distance(point, mark) < 700.0)
    }

    (packed.machine.gears[0].cluster == packed.machine.gears[3].cluster, marks(packed).size)
  })

  expect outcomes.sorted() == [(false, 1), (true, 0)]
}

// Expects the line to have made a loop for each one that it reports, and returns how many of those
// were recounted.
fn loops_recounted(before: Machine, packed: Packed) -> Int {
  reported = packed.meetings.count(meeting => meeting is :closed | :recounted)
  expect reported <= loop_count(packed.machine) - loop_count(before)
  packed.meetings.count(meeting => meeting == :recounted)
}

test "a line that crosses another at any slant reports no loop that it hasn't made" {
  set_time_limit(120s)
  before = drawn([across]).machine
  var rng = random.new(7)
  for _ in 0..1000 {
    from = (1000 + rng.below(10001), 500 + rng.below(2000))
    to = (1000 + rng.below(10001), 3500 + rng.below(2000))
    _ = loops_recounted(before, pack(before, lines([from, to])))
  }
}

test "with belts or without, a line makes every loop that it reports" {
  set_time_limit(120s)
  has_belts = each(false, true)
  var rng = random.new(7), recounted = 0
  for _ in 0..400 {
    var machine = Machine()
    for corners in [2, 3, 4] {
      packed = pack(machine, zigzag(edit rng, corners))
      recounted += loops_recounted(machine, packed)
      machine = if has_belts { belted_together(packed.machine, edit rng) } else { packed.machine }
    }
  }

  expect recounted > 100
}
