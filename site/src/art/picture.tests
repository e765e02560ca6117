import ../helpers/machines { belted_pairs }
import ../helpers/measuring { contacts, expect_belts_in_step, turned_in_step }
import ../helpers/pictures { between, pictured_belts, pictured_gears, pictured_parts }
import ../rules/cords
import ../rules/doodles { lines }
import ../rules/machine { Machine }
import ../rules/packing { pack }
import ../rules/samples { Sample }

// A sample, and in one corner two gears that nothing drives.
fn with_strays(sample: Sample) -> Invention {
  machine = pack(sample.machine(), lines([(500, 500), (500, 900)])).machine
  Invention(machine, 7, driver: each(0, 1))
}

test "the picture's teeth fit from the start, and still do after a day" {
  invention = with_strays(each(Sample.snail, Sample.locomotive, Sample.heart))
  file = svg(invention, each(Orientation.all))
  at_start = pictured_gears(file, 0)
  expect at_start.map(gear => (gear.place.0, gear.place.1, gear.teeth))
    == invention.machine.gears.map(
      gear => (Int(gear.wheel.x), Int(gear.wheel.y), Int(gear.wheel.teeth))
    )
  expect contacts(at_start).size >= at_start.size - 2

  for time in [0, 130, 86_400_070] {
    turned = turned_in_step(pictured_gears(file, time), pictured_gears(file, time + 200))
    expect turned[..turned.size - 2].all(teeth => teeth.abs().is_near(0.5, 0.0001))
    expect turned[turned.size - 2..] == [0.0, 0.0]

    // The motor turns its gear clockwise, as it does on the screen.
    expect turned[invention.driver] > 0.0
  }
}

test "the picture's one cord comes out from under the paper at a fixed place, where no plug is" (
  seed: u16,
) {
  invention = Invention(pack(Machine(), lines([(3000, 3000)])).machine, seed)
  on_sheet = between(svg(invention, each(Orientation.all)), `<g id="sheet"`, "</svg>")
  (under_paper, some(on_paper)) =
    on_sheet.cut_text(`<rect width="12000" height="7200"`) else panic("there's no paper")
  expect under_paper.split_text("<path").list().size == 2 and not on_paper.contains("#1d1611")

  // It leaves by the bottom edge, and crosses all of the desk.
  expect under_paper.contains(`<path d="M11000 7200v7200" stroke="#1d1611"`)
  for cord in cords.lay(invention) { expect cord.outward.y < 1.0 or cord.plug().x <= 10500.0 }
}

test "the picture's belts travel with their pulleys, and whatever nothing drives is pale and still" {
  file = svg(Invention(belted_pairs(), 7, driver: each(0, 1, 2)), each(Orientation.all))
  expect pictured_belts(file, 0).size == 2

  // That's when the stitches have gone once round, and their animation starts again.
  lap = between(between(file, "<animate ", "/>"), `dur="`, ".").to_int() else panic("it has no lap")
  for time in [0, 130, lap - 100, 86_400_070] {
    gears = pictured_gears(file, time)
    turned = turned_in_step(gears, pictured_gears(file, time + 200))
    expect turned[..4].all(teeth => teeth.abs().is_near(0.5, 0.0001))
    expect turned[4..] == [0.0, 0.0, 0.0, 0.0]
    expect_belts_in_step(
      pictured_belts(file, time),
      pictured_belts(file, time + 200),
      gears,
      turned,
    )
  }

  // The gears come first, so the belts are in front.
  groups = pictured_parts(file)
  expect groups.map(group => group.contains(`opacity="0.4"`))
    == [false, false, false, false, true, true, true, true, false, true]
  expect groups[..8].map(group => group.split_text("<path").list().size - 1)
    == [2, 1, 1, 2, 2, 1, 1, 2]
  expect groups[0].split_text("<animateTransform").list().size - 1 == 2
}
