import ./machine { Machine }
import ./wheel { Wheel }

test "one cord starts at the driven gear, and each plug is on the sheet, away from the rest" (
  wheel: Wheel,
  seed: u16,
) {
  cords = lay(Invention(Machine().plus_wheel(wheel), seed))
  expect cords.filter(cord => cord.route[0] == wheel.center()).map(cord => cord.appliance)
    == [:motor]
  for cord in cords {
    expect Wheel.at(cord.plug(), 20) is not none
    expect cords.count(other => distance(cord.plug(), other.plug()) < 850.0) == 1
  }
}
