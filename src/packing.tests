import ./temperature

// A 16-bit float's value in ticks, straight from IEEE 754's definition.
fn plain_decode(bits: u16) -> Int {
  (exponent, fraction) = (Int(bits) / 1024 % 32, Int(bits) % 1024)
  size = if exponent == 0 { fraction } else { (1024 + fraction) << (exponent - 1) }
  if bits >= 0x8000 { -size } else { size }
}

// Every finite float in rising order, with only one zero.
fn all_floats() -> List<Packed> {
  var floats = List<Packed>()
  for bits in reverse 0x8001..0xfc00 { floats.push(F16.from_bits(u16(bits))) }
  for bits in 0..0x7c00 { floats.push(F16.from_bits(u16(bits))) }
  floats
}

fn packed_text(reading: Str) -> Text {
  bounds = temperature.parse(reading) else panic("that's a number")
  temperature.exact_text(decode(round_up(bounds.above)))
}

test "readings, worked by hand" {
  expect packed_text("70") == "70"
  expect packed_text("70.01") == "70.0625"  // The nearest float is 70.
  expect packed_text("70.000000000000000000001") == "70.0625"
  expect packed_text("-10.01") == "-10.0078125"
  expect packed_text("-0.00000001") == "0"
  expect packed_text("0.00000001") == "0.000000059604644775390625"
  expect packed_text("65473") == "65504"
  expect packed_text("-65504") == "-65504"
}

test "every float decodes as IEEE 754 says" {
  for packed in all_floats() { expect decode(packed) == plain_decode(packed.bits()) }
  expect decode(F16.from_bits(0x8000)) == 0
}

test "a step goes to the neighboring float, and there's none past the ends" {
  floats = all_floats()
  for i in 1..floats.size {
    expect decode(floats[i - 1]) < decode(floats[i])
    expect step_down(floats[i]) == floats[i - 1]
    expect step_up(floats[i - 1]).map(higher => decode(higher)) == decode(floats[i])
  }

  expect step_down(floats[0]) is none and step_up(floats[floats.size - 1]) is none
  expect step_down(F16.from_bits(0x8000)) == F16.from_bits(0x8001)
}

test "both ends and the middle of every step round up to its top" {
  floats = all_floats()
  for i in 1..floats.size {
    (bottom, top) = (plain_decode(floats[i - 1].bits()), plain_decode(floats[i].bits()))
    for ticks in [bottom + 1, (bottom + top).ceil_div(2), top] {
      expect decode(round_up(ticks)) == top
    }
  }
}

fn bytes_of(readings: [Packed]) -> List<u8> {
  var bytes = List<u8>()
  put_in_pairs(edit bytes, readings)
  bytes
}

test "a pair and an odd reading, worked by hand" {
  readings = [round_up(1 << 24), round_up(-2 << 24), round_up(1)]
  expect bytes_of(readings) == [0x00, 0x3c, 0x00, 0xc0, 0x01, 0x00]
  expect bytes_of([]) == []
}

test "every float reads back from its bytes" {
  floats = all_floats()
  expect read_all(bytes_of(floats)) == floats
}

test "an infinity or a NaN isn't a reading" {
  expect read_all([0x00, 0x3c, each(u8(0), 1), each(u8(0x7c), 0xfc, 0x7e)]) is none
}
