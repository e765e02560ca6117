// What a drag from one gear to another does to the belts.
import ./belt { Belt }
import ./machine { Machine }
import ./terms { has_wheel, have_same_teeth, is_in_one_train, is_obeyed }
import ./wheel { Wheel, are_meshed }

pub type Outcome = came_open | came_crossed | switched | missed | meshed | full | would_jam

pub data Belted { machine: Machine, outcome: Outcome }

// Fits a belt, or switches the one that's there.
pub fn drag(machine: Machine, from: Wheel, to: Wheel) -> Belted {
  if machine.belts.first_where(belt => belt.joins(from, to)) is some(belt) {
    return switch(machine, belt)
  }

  fit(machine, from, to)
}

fn fit(machine: Machine, from: Wheel, to: Wheel) -> Belted {
  proved require every belt in machine.belts { not belt.joins(from, to) }

  spec open = Belt { from, to }
  spec would_jam = is_in_one_train(open, machine.gears) and not is_obeyed(open, machine.gears)
  claim never panics
  claim have_same_teeth(result.machine.gears, machine.gears)
  claim if from == to or not has_wheel(machine.gears, from) or not has_wheel(machine.gears, to) {
    result == Belted { machine, outcome: :missed }
  } else if are_meshed(from, to) {
    result == Belted { machine, outcome: :meshed }
  } else if machine.belts.size == 40 {
    result == Belted { machine, outcome: :full }
  } else {
    result.machine.belts == machine.belts + [Belt { from, to, is_crossed: would_jam }]
      and result.outcome == if would_jam { :came_crossed } else { :came_open }
  }

  belted = machine.plus_belt(Belt { from, to }) catch refusal {
    return match refusal {
      :loose => Belted { machine, outcome: :missed }
      :meshed => Belted { machine, outcome: :meshed }
      :too_many => Belted { machine, outcome: :full }
      :doubled => panic("these gears share no belt")
      :jam => Belted {
        machine: machine.plus_belt(Belt { from, to, is_crossed: true }) catch _ {
          panic("a loop that jams an open belt suits a crossed one")
        },
        outcome: :came_crossed,
      }
    }
  }

  Belted { machine: belted, outcome: :came_open }
}

fn switch(machine: Machine, belt: Belt) -> Belted {
  proved require machine.belts.has(belt)
  claim never panics
  claim have_same_teeth(result.machine.gears, machine.gears)

  // It's refused just when the belt is part of a loop.
  claim if is_in_one_train(belt, machine.without_belt(belt).gears) {
    result == Belted { machine, outcome: :would_jam }
  } else {
    result.outcome == :switched
      and result.machine.belts == machine.belts.filter(other => other != belt) + [belt.switched()]
  }

  switched = machine.without_belt(belt).plus_belt(belt.switched()) catch _ {
    return Belted { machine, outcome: :would_jam }
  }

  Belted { machine: switched, outcome: :switched }
}
