const left = Gear { wheel: Wheel { x: 1000, y: 1000, teeth: 10 } }

test "a tooth that points east meets a gap" {
  // With an even count, a tooth due east has another due west, so the gear turns by half a tooth.
  even = Gear.driven_by(left, Wheel { x: 1660, y: 1000, teeth: 20 })
  odd = Gear.driven_by(left, Wheel { x: 1418, y: 1000, teeth: 9 })
  expect even.phase == 500 and odd.phase == 0
  expect even.spin == :counterclockwise
  expect teeth_fit(left, Gear { ..even, phase: each(460, 500, 540) })
  expect not teeth_fit(left, Gear { ..even, phase: each(0, 459, 541) })
}

test "five teeth of travel is half a turn for ten teeth, and a quarter for twenty" {
  right = Gear { wheel: Wheel { x: 1660, y: 1000, teeth: 20 }, spin: :counterclockwise }
  expect left.degrees(5000) == 180.0
  expect right.degrees(5000) == 270.0
  expect right.degrees(5000 + 20000 * 1_000_000_000) == 270.0
}
