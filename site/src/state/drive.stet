// Keeps the machine moving, by its motor or by hand.
import math { pi, tau }
import ../rules/gear { Gear }
import ../rules/invention { Invention }
import ../rules/machine { Machine }
import ../rules/motion { Motion }
import ../rules/sheet { Point, bearing, distance }
import ./hunt
import ./workshop

// Nearer to the axle than this, a hand has no leverage.
const dead_center = 40.0

pub var position = Motion()
pub var held: Gear? = none
pub var is_paused = Window.matches_media("(prefers-reduced-motion: reduce)")

live driven = if @is_paused or hunt.is_solved { none } else { workshop.invention.driven_gear() }

task run {
  var last_frame = await Window.next_frame()
  loop {
    now = await Window.next_frame()

    // A hidden tab gets no frames, so a long gap counts as a short one.
    @position.advance(min(now - last_frame, 100.0) / 1000.0, @driven, @held)
    last_frame = now
  }
}

pub fn toggle_pause() { @is_paused = not @is_paused }

pub fn carry(before: Machine, after: Invention) {
  @position = @position.carried(before, after.machine, driven: after.driven_gear()?.wheel)
}

pub fn grab(point: Point) {
  @held = workshop.machine.gear_at(point).map(index => workshop.machine.gears[index])
}

pub fn crank(from: Point, to: Point) {
  turned = @held else return
  axle = turned.wheel.center()
  if min(distance(axle, from), distance(axle, to)) < dead_center { return }
  angle = (bearing(axle, to) - bearing(axle, from) + pi).floor_mod(tau) - pi
  @position.push(turned, (angle / tau * F64(turned.ticks_per_turn())).round().to_int_clamped())
}

pub fn let_go() { @held = none }
