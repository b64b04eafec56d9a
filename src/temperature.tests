fn exactly(ticks: Temperature) -> Bounds { Bounds { below: ticks, above: ticks } }

test "a number that falls on a tick is read exactly" {
  expect parse("70") == exactly(70 << 24)
  expect parse("+070.50") == exactly(141 << 23)
  expect parse("-.25") == exactly(-(1 << 22))
  expect parse("7.") == exactly(7 << 24)
  expect parse("-0") == exactly(0)
  expect parse("0.000000059604644775390625") == exactly(1)
  expect parse("65504") == exactly(max_ticks)
  expect parse("-65504.0") == exactly(-max_ticks)
}

test "a digit too far down for any float still counts" {
  expect parse("70.000000000000000000000000000001")
    == Bounds { below: 70 << 24, above: (70 << 24) + 1 }
  expect parse("-0.000000000000000000000000000001") == Bounds { below: -1, above: 0 }
}

test "anything else is refused" {
  expect parse(each("", "-", ".", "--1", "-+1", "1.2.3", "1.-2", "1e3", "nan", "inf", "7 0", "70C"))
    is none
  expect parse(each("65504.0000000001", "-65504.0000000001", "65505", "99999999999999999999999"))
    is none
}

type Millionths = Int where -65_504_000_000 <= it <= 65_504_000_000

test "the bounds are those of exact division" (millionths: Millionths) {
  scaled = millionths * ticks_per_degree
  expect parse(decimal_text(millionths, 6))
    == Bounds { below: scaled.floor_div(1_000_000), above: scaled.ceil_div(1_000_000) }
}

test "a temperature's exact text reads back" (temperature: Temperature) {
  expect parse(exact_text(temperature)) == exactly(temperature)
}

test "a limit's text reads back" (limit: Temperature) {
  expect parse(limit_text(limit))?.below == limit
}

test "a limit is written as it was given" {
  given = each("70", "70.3", "0", "-0.1", "-12.05", "89.9999999", "65504", "-65504")
  bounds = parse(given) else panic("that's a number")
  expect limit_text(bounds.below) == given
}
