// Reads a saved picture as a browser would, and goes only by what's in the file.
import ../helpers { between, contacts, pictured_gears, turned_in_step }
import ../rules/doodles { lines }
import ../rules/machine { Machine }
import ../rules/packing { pack }
import ../rules/samples { Sample }

// A sample, and in one corner two gears that nothing drives.
fn with_strays(sample: Sample) -> Invention {
  machine = pack(sample.machine(), lines([(500, 500), (500, 900)])).machine
  Invention(machine, 7, driver: each(0, 1))
}

test "the picture's teeth fit from the start, and still do after a day" {
  invention = with_strays(each(Sample.snail, Sample.locomotive, Sample.heart))
  file = svg(invention)
  at_start = pictured_gears(file, 0)
  expect at_start.map(gear => (gear.place.0, gear.place.1, gear.teeth))
    == invention.machine.gears.map(
      gear => (Int(gear.wheel.x), Int(gear.wheel.y), Int(gear.wheel.teeth))
    )
  expect contacts(at_start).size >= at_start.size - 2

  for time in [0, 130, 86_400_070] {
    turned = turned_in_step(pictured_gears(file, time), pictured_gears(file, time + 200))
    expect turned[..turned.size - 2].all(teeth => teeth.abs().is_near(0.5, 0.0001))
    expect turned[turned.size - 2..] == [0.0, 0.0]

    // The motor turns its gear clockwise, as it does on the screen.
    expect turned[invention.driver] > 0.0
  }
}

test "the picture's cord comes out from under the paper, straight out from the motor's plug" (
  seed: u16,
) {
  invention = Invention(pack(Machine(), lines([(3000, 3000)])).machine, seed)
  plug = cords.lay(invention).first_where(cord => cord.appliance == :motor)?.plug()
    else panic("there's no motor")
  (under_paper, some(on_paper)) =
    svg(invention).cut_text(`<rect width="12000" height="7200"`) else panic("there's no paper")
  expect under_paper.split_text("<path").list().size == 2 and not on_paper.contains("#1d1611")

  numbers = between(under_paper, `<path d="M`, `"`)
    .replace("L", " ")
    .split(' ')
    .list()
    .filter_map(word => word.to_float())
  [x, y, far_x, far_y] = numbers else panic("the cord isn't one straight line")
  expect x.is_near(plug.x, 0.06) and y.is_near(plug.y, 0.06)

  // It leaves by the edge that's nearest, and crosses all of the desk.
  expect if x <= 650.0 {
    far_x < -200.0 and far_y == y
  } else if x >= 11350.0 {
    far_x > 12200.0 and far_y == y
  } else {
    far_x == x and if y < 3600.0 { far_y < -200.0 } else { far_y > 7400.0 }
  }
}
