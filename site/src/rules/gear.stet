// A gear is a wheel that has a direction, and whose teeth are timed to fit its neighbors'.
import math { tau }
import ./sheet
import ./wheel { Teeth, Wheel }

// Turning is counted in ticks, which are whole thousandths of a tooth, so no gear ever drifts.
pub const ticks_per_tooth = 1000

// How many ticks a tooth may be from the middle of its gap. Teeth are cut thin enough for that.
pub const play = 40

pub type Phase = Int where 0 <= it < ticks_per_tooth

pub type Spin = clockwise | counterclockwise

pub table Spin.opposite(self) -> Spin {
  :clockwise        => :counterclockwise
  :counterclockwise => :clockwise
}

// Converts ticks in this direction to clockwise ticks, or back.
pub fn Spin.signed(self, ticks: Int) -> Int {
  if self == :clockwise { ticks } else { -ticks }
}

pub data Gear {
  wheel: Wheel,
  // The way that it turns when its train moves forward.
  spin: Spin = :clockwise,
  // How far clockwise of due east its first tooth is, before its train has moved.
  phase: Phase = 0,
  // Gears that drive one another are a train, and share this number.
  train: Size = 0,
  // Those that meshes alone join are a cluster. A belt has no teeth, so each cluster of a train can
  // be timed on its own.
  cluster: Size = 0,
}

// Returns a gear that turns against `neighbor`, with its teeth in the middle of that one's gaps.
pub fn Gear.driven_by(neighbor: Gear, wheel: Wheel) -> Gear {
  claim result.wheel == wheel and result.spin != neighbor.spin and mistiming(neighbor, result) == 0

  phase = (ideal_phase_sum(neighbor.wheel, wheel) - neighbor.phase).floor_mod(ticks_per_tooth)
  Gear { wheel, spin: neighbor.spin.opposite(), phase }
}

// What two phases add up to when a tooth of one wheel meets a gap of the other. As the gears turn,
// one gains just what the other loses, so teeth that fit once fit forever.
fn ideal_phase_sum(a: Wheel, b: Wheel) -> Phase {
  turns = sheet.bearing(a.center(), b.center()) / tau
  teeth = F64(a.teeth) * turns + F64(b.teeth) * (turns + 0.5) - 0.5
  (teeth * F64(ticks_per_tooth)).round().to_int_clamped().floor_mod(ticks_per_tooth)
}

// How many ticks `a` would have to turn back for its teeth to be in the middle of b's gaps.
pub fn mistiming(a: Gear, b: Gear) -> Phase {
  (a.phase + b.phase - ideal_phase_sum(a.wheel, b.wheel)).floor_mod(ticks_per_tooth)
}

pub fn teeth_fit(a: Gear, b: Gear) -> Bool {
  error = mistiming(a, b)
  error <= play or error >= ticks_per_tooth - play
}

pub fn Gear.ticks_per_turn(self) -> Int { @wheel.teeth * ticks_per_tooth }

// How far clockwise the gear has turned, in ticks, once its train has moved forward by `travel`.
pub fn Gear.ticks(self, travel: Int) -> Int { @phase + @spin.signed(travel) }

// Whether an angle is that many thousandths of a tooth, give or take whole turns and rounding.
pub spec fn is_angle_of(degrees: F64, ticks: Int, teeth: Teeth) -> Bool {
  (degrees * F64(teeth) - 0.36 * F64(ticks.floor_mod(1000 * teeth))).abs() <= 1e-9
}

pub fn Gear.degrees(self, travel: Int) -> F64 {
  claim is_angle_of(result, @ticks(travel), @wheel.teeth)

  360.0 * F64(@ticks(travel).floor_mod(@ticks_per_turn())) / F64(@ticks_per_turn())
}
