import ./machine { Refusal }

// Wheels of ten teeth, six to a row. Those that are side by side or one above another mesh.
type Cell = Int where 0 <= it < 12

fn wheel_in(cell: Int) -> Wheel {
  Wheel { x: 1000 + 440 * (cell % 6), y: 1000 + 440 * (cell / 6), teeth: 10 }
}

// A plain model, with no trains or spins. It colors one gear at a time by the way that it would
// turn, and finds a jam if two colors disagree.
fn jams(wheels: [Wheel], belts: [Belt]) -> Bool {
  var ties = belts.map(belt => (belt.from, belt.to, belt.is_crossed))
  for a in wheels {
    for b in wheels {
      if (a.x - b.x).abs() + (a.y - b.y).abs() == 440 { ties.push((a, b, true)) }
    }
  }

  var colors = Map<Wheel, Bool>()
  for start in wheels {
    _ = colors.get_or_insert(start, true)
    for _ in wheels {
      for (a, b, reverses) in ties {
        for (known, other) in [(a, b), (b, a)] {
          color = (copy colors.get(known) else continue) != reverses
          if colors.get_or_insert(other, color) != color { return true }
        }
      }
    }
  }

  false
}

fn modelled(wheels: [Wheel], belts: [Belt], from: Wheel, to: Wheel) -> (Outcome, List<Belt>) {
  if from == to or not wheels.has(from) or not wheels.has(to) { return (:missed, belts) }
  if (from.x - to.x).abs() + (from.y - to.y).abs() == 440 { return (:meshed, belts) }
  if belts.first_where(belt => [from, to].has(belt.from) and [from, to].has(belt.to))
      is some(old_belt) {
    changed = belts.filter(belt => belt != old_belt)
      + [Belt { ..old_belt, is_crossed: not old_belt.is_crossed }]
    return if jams(wheels, changed) { (:would_jam, belts) } else { (:switched, changed) }
  }

  with_open = belts + [Belt { from, to }]
  if not jams(wheels, with_open) { return (:came_open, with_open) }
  (:came_crossed, belts + [Belt { from, to, is_crossed: true }])
}

type Step = toggle(Cell) | belt(Cell, Cell) | again

test "drags, new gears and erasing do to the belts what a plain model says" (steps: [Step]) {
  var machine = Machine(), latest = (0, 2)
  for cell in [0, 2, 3, 5, 7, 10] { machine = machine.plus_wheel(wheel_in(cell)) }
  for step in steps {
    wheels = machine.gears.map(gear => gear.wheel)
    belts = copy machine.belts
    if step is :toggle(cell) {
      wheel = wheel_in(cell)
      if wheels.find(wheel) is some(index) {
        machine = machine.without(index)
        expect machine.belts == belts.filter(belt => belt.from != wheel and belt.to != wheel)
      } else if jams(wheels + [wheel], belts) {
        expect machine.plus_wheel(wheel) fails Refusal.odd_loop
      } else {
        machine = machine.plus_wheel(wheel)
        expect machine.belts == belts
      }
    } else {
      latest = if step is :belt(from, to) { (Int(from), Int(to)) } else { (latest.1, latest.0) }
      (from, to) = (wheel_in(latest.0), wheel_in(latest.1))
      belted = drag(machine, from, to)
      expect (belted.outcome, belted.machine.belts) == modelled(wheels, belts, from, to)
      machine = belted.machine
    }
  }
}

test "a sheet holds 40 belts, which can still be switched" {
  wheels = List.filled_by(42, i => {
    Wheel { x: 1000 + 700 * (i % 14), y: 1000 + 700 * (i / 14), teeth: 10 }
  })

  var machine = Machine()
  for wheel in wheels { machine = machine.plus_wheel(wheel) }
  for wheel in wheels[1..41] { machine = drag(machine, wheels[0], wheel).machine }
  expect machine.belts.size == 40
  expect drag(machine, wheels[0], wheels[41]) == Belted { machine, outcome: :full }
  switched = drag(machine, wheels[7], wheels[0])
  expect switched.outcome == :switched and switched.machine.belts.size == 40
  expect drag(machine.without(3), wheels[0], wheels[41]).outcome == :came_open
}
