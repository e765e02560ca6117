import ./doodles { circle, curve, lines }

test "a straight line has room for the largest gears, even from a shaky hand" {
  shaky =
    curve(along => sheet.point(1000.0 + 8000.0 * along, 3000.0 + 20.0 * (along * 300.0).sin()))
  expect Stroke(shaky).room.all(teeth => teeth == max_teeth)
}

test "the tighter the curve, the less room it has" {
  expect Stroke(circle(5000.0, 3000.0, 600.0)).room.all(teeth => teeth == min_teeth)
  expect Stroke(circle(5000.0, 3000.0, 1500.0)).room.all(teeth => 15 <= teeth <= 17)
}

test "a corner has little room, and the lines that meet there have plenty" {
  stroke = Stroke(lines([(1000, 1000), (5000, 1000), (5000, 5000)]))
  expect [stroke.room[20], stroke.room[99], stroke.room[180]] == [26, 8, 26]
}

test "a pen that stays still makes a stroke of one point" {
  expect Stroke([]).points.is_empty()
  expect Stroke(lines([(500, 500), (500, 500)])).points == [sheet.point(500.0, 500.0)]
}
