// The machine that's on the desk, and the changes that can be made to it.
import ../rules/machine { Machine }
import ../rules/packing
import ../rules/sheet { Point }

pub var machine = Machine()

pub fn draw(trail: [Point]) { @machine = packing.pack(@machine, trail).machine }
