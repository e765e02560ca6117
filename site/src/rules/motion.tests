import ./belting
import ./gear { Phase, Spin }
import ./wheel { Wheel }

// Wheels of ten teeth, in a row. Those in neighboring places mesh.
fn row(places: [Int]) -> Machine {
  var machine = Machine()
  for place in places {
    machine = machine.plus_wheel(Wheel { x: 1000 + 440 * place, y: 1000, teeth: 10 })
  }

  machine
}

fn Motion.run(edit self, seconds: Int, driven: Gear? = none, held: Gear? = none) {
  for _ in 0..50 * seconds { @advance(0.02, driven, held) }
}

// How many ticks clockwise each gear turns in the next second.
fn Motion.rates(self, machine: Machine, driven: Gear? = none) -> List<Int> {
  var later = copy self
  later.run(1, driven: driven)
  machine.gears.map(gear => later.ticks(gear) - @ticks(gear))
}

test "the motor turns its own gear clockwise at two and a half teeth a second, and no other train" {
  machine = row([0, 1, 2, 5])
  (driver, rates) = each((0, [2500, -2500, 2500, 0]), (1, [-2500, 2500, -2500, 0]))
  var motion = Motion()
  motion.run(5, driven: machine.gears[driver])
  expect motion.rates(machine, driven: machine.gears[driver]) == rates
}

test "a train that loses its motor coasts, and stops within three seconds" {
  machine = row([0, 1])
  var motion = Motion()
  motion.run(5, driven: machine.gears[0])
  expect 1000 < motion.rates(machine)[0] < 1500
  motion.run(3)
  expect motion.rates(machine) == [0, 0]
}

test "a push turns a gear by just that much, and it runs on that way unless it's held first" {
  machine = row([0, 1, 5])
  var motion = Motion()
  motion.push(machine.gears[1], 2500)

  // The second gear begins half a tooth round, which is 18 degrees.
  expect machine.gears.map(gear => motion.degrees(gear)) == [270.0, 108.0, 0.0]
  expect motion.rates(machine)[1] > 2500
  motion.run(1, held: machine.gears[1])
  expect motion.degrees(machine.gears[1]) == 108.0 and motion.rates(machine) == [0, 0, 0]
}

test "when two moving trains are joined, the older goes on as it was and takes the other along" {
  before = row(each([0, 1, 3, 4], [1, 0, 3, 4], [0, 1, 4, 3]))
  var motion = Motion()
  motion.push(before.gears[0], 1234)
  motion.push(before.gears[2], -321)

  // The new gear's spin is its own, so each of the trains may have to reverse.
  link = Gear { wheel: Wheel { x: 1880, y: 1000, teeth: 10 }, spin: each(Spin.all), phase: 250 }
  after = before.plus(link)
  carried = motion.carried(before, after)
  expect carried.ticks(after.gears[0]) == motion.ticks(before.gears[0])
  expect carried.rates(after)[..2] == motion.rates(before)[..2]
  expect carried.rates(after).all(rate => rate.abs() == motion.rates(before)[0])
}

test "when a train is cut in two, both parts keep their angles and their speed" {
  before = row([0, 1, 2, 3, 4])
  var motion = Motion()
  motion.run(2, driven: before.gears[1])
  after = before.without(2)
  carried = motion.carried(before, after)
  kept = [0, 1, 3, 4]
  expect after.gears.map(gear => carried.ticks(gear))
    == kept.map(i => motion.ticks(before.gears[i]))
  expect carried.rates(after) == kept.map(i => motion.rates(before)[i])
}

test "a new train doesn't take over the motion of one that had its number" {
  (before, after) = (row([0]), row([5]))
  var motion = Motion()
  motion.run(2, driven: before.gears[0])
  carried = motion.carried(before, after)
  expect carried.ticks(after.gears[0]) == 0 and carried.rates(after) == [0]
}

test "gears that are meshed stay tooth for tooth, and hardly move, as their train is joined to another" {
  before = row([0, 1, 3, 4])
  var motion = Motion()
  motion.push(before.gears[0], 1234)
  motion.push(before.gears[2], -4321)
  after = before.plus(Gear { wheel: Wheel { x: 1880, y: 1000, teeth: 10 }, phase: 250 })
  carried = motion.carried(before, after)
  moved = List.filled_by(4, i => carried.ticks(after.gears[i]) - motion.ticks(before.gears[i]))
  expect moved[..2] == [0, 0]
  expect moved[2] == -moved[3] and moved[2].abs() <= 500
}

type Place = Int where 0 <= it < 8

test "meshed gears move tooth for tooth through any change, and through its undoing" (
  steps: [(Place, Phase, Spin, i16)],
) {
  var machine = Machine(), motion = Motion()
  for (place, phase, spin, push) in steps {
    wheel = Wheel { x: 1000 + 440 * place, y: 1000, teeth: 10 }
    changed = if machine.gears.find_where(gear => gear.wheel == wheel) is some(index) {
      machine.without(index)
    } else {
      machine.plus(Gear { wheel, phase, spin })
    }

    for next in [changed, copy machine, changed] {
      carried = motion.carried(machine, next)
      var moved = Map<Int, Int>()
      for former in machine.gears {
        gear = next.gears.first_where(other => other.wheel == former.wheel) else continue
        moved[former.wheel.x] = carried.ticks(gear) - motion.ticks(former)
      }

      for x, ticks in moved {
        if moved.get(x + 440) is some(neighbor) { expect neighbor == -ticks }
      }

      machine = next
      motion = carried
      if machine.gears.last() is some(gear) { motion.push(gear, Int(push)) }
    }
  }
}

test "as a belt is fitted, switched and undone, the driven gear carries on and the far side gives way" {
  apart = row([0, 1, 3, 4])
  (driver, from, to) = (each(0..4), each(0, 1), each(2, 3))
  (a, b) = each((from, to), (to, from))
  open = belting.drag(apart, apart.gears[a].wheel, apart.gears[b].wheel).machine
  crossed = belting.drag(open, apart.gears[a].wheel, apart.gears[b].wheel).machine
  var machine = copy apart, motion = Motion()
  motion.push(machine.gears[3 - driver], 1234)
  motion.run(5, driven: machine.gears[driver])
  for (next, ratio) in [(open, 1), (crossed, -1), (open, 1)] {
    carried = motion.carried(machine, next, driven: next.gears[driver].wheel)
    moved = List.filled_by(4, i => carried.ticks(next.gears[i]) - motion.ticks(machine.gears[i]))
    expect moved[driver] == 0 and moved.all(ticks => ticks.abs() <= 500)
    expect moved[0] == -moved[1] and moved[2] == -moved[3]
    rates = carried.rates(next, driven: next.gears[driver])
    expect rates[driver] == 2500 and rates[a] == ratio * rates[b]
    machine = next
    motion = carried
    motion.advance(0.13, machine.gears[driver], none)
  }
}

test "a line that joins two trains still goes by the older, wherever the cord is" {
  before = row([0, 1, 3, 4])
  after = before.plus_wheel(Wheel { x: 1880, y: 1000, teeth: 10 })
  var motion = Motion()
  motion.run(2, driven: before.gears[3])
  expect motion.carried(before, after, driven: after.gears[3].wheel)
    == motion.carried(before, after)
}
