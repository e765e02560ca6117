import ../helpers/pictures { transformed }

test "an upright sheet is tall, with the sheet's bottom left corner at its top left" {
  expect Orientation.wide.size() == (12000, 7200) and Orientation.upright.size() == (7200, 12000)
  expect Orientation.wide.sheet_place(0.0, 0.0) == point(0.0, 0.0)
  expect Orientation.upright.sheet_place(0.0, 0.0) == point(0.0, 7200.0)
}

test "a place is drawn where the pointer found it, and moves the way that an arrow points" (
  orientation: Orientation,
  across: u8,
  down: u8,
) {
  (seen_width, seen_height) = orientation.size()
  shares = point(F64(across), F64(down)) / 255.0
  pointer = point(shares.x * F64(seen_width), shares.y * F64(seen_height))
  place = orientation.sheet_place(shares.x, shares.y)
  for arrow in [point(0.0, 0.0), point(200.0, 0.0), point(0.0, 200.0)] {
    drawn = transformed(place + orientation.sheet_direction(arrow), orientation.transform())
    expect sheet.distance(drawn, pointer + arrow) < 0.001
  }
}
