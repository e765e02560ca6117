// The changes that the tools make to the invention, and Hide it again.
import ../rules/belt { Belt }
import ../rules/belting
import ../rules/erasing_laws
import ../rules/invention { Invention }
import ../rules/packing
import ../rules/sheet { Point }
import ../rules/terms { is_part_of }
import ../rules/wheel { Wheel }
import ./history
import ./news { LineNews }
import ./workshop

pub fn draw(trail: [Point]) {
  packed = packing.pack(workshop.machine, trail)
  found_no_room = packed.machine.gears.size == workshop.machine.gears.size
  history.change(workshop.invention.rebuilt(packed.machine))
  news.tell_of_line(LineNews { meetings: packed.meetings, found_no_room })
}

pub fn drag_belt(from: Wheel, to: Wheel) {
  belted = belting.drag(workshop.machine, from, to)
  history.change(workshop.invention.rebuilt(belted.machine))
  news.tell_of_belt(belted.outcome)
}

pub fn wire(gear: Size) {
  history.change(Invention(workshop.machine, workshop.new_seed(), driver: gear))
}

pub fn hide_cord() {
  history.change(workshop.invention.hidden_again(workshop.new_seed()))
}

pub fn erase(doomed: Set<Size>, doomed_belts: [Belt]) {
  claim before history.change(next) {
    erasing_laws.starts_nothing(old workshop.invention, next)
      and erasing_laws.reverses_nothing(old workshop.invention, next)
  }

  var left = copy workshop.machine
  for belt in doomed_belts {
    invariant is_part_of(left, workshop.machine)

    left = left.without_belt(belt)
  }

  for index in reverse 0..left.gears.size {
    invariant is_part_of(left, workshop.machine)

    if doomed.has(index) { left = left.without(index) }
  }

  proof erasing_laws.erasing_starts_and_reverses_nothing(workshop.invention, left)
  history.change(workshop.invention.rebuilt(left))
}
