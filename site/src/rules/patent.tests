import ./doodles { circle, lines }
import ./packing { pack }

test "an invention reads back the same, with any one gear erased" {
  ring = pack(Machine(), circle(6000.0, 3600.0, 2000.0)).machine
  crossed = pack(ring, lines([(1000, 3000), (11000, 4000)])).machine
  for erased in 0..crossed.gears.size {
    invention = Invention(crossed.without(erased), 40000)
    expect parse(write(invention)) == invention
  }
}

test "a forged text is refused" {
  gear: List<u8> = [9, 0, 9, 0, 0, 0, 12, 0]
  header: List<u8> = [1, 0, 0, 0, 0]
  expect parse(codec.base64(header + gear)) is not none
  expect parse(codec.base64(header + gear + gear)) is none
  expect parse(codec.base64(header + gear[..7])) is none
  expect parse(each("", "not a machine")) is none
}
