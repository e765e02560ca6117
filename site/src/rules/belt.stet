// A belt runs round a pulley on each of two wheels, and makes them move tooth for tooth.
import ./gear { Spin }
import ./wheel { Wheel }

pub const most_belts = 40

pub data Belt { from: Wheel, to: Wheel, is_crossed: Bool = false }

pub fn Belt.is_on(self, wheel: Wheel) -> Bool { @from == wheel or @to == wheel }

pub fn Belt.joins(self, a: Wheel, b: Wheel) -> Bool {
  (@from == a and @to == b) or (@from == b and @to == a)
}

// The way that one end turns, given the way that the other does.
pub fn Belt.passes_on(self, spin: Spin) -> Spin {
  if @is_crossed { spin.opposite() } else { spin }
}

pub fn Belt.switched(self) -> Belt { Belt { ..self, is_crossed: not @is_crossed } }
