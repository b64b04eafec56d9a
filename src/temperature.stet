// Temperatures as exact fixed-point numbers, and their decimal text.
//
// Text is never read through a float, since rounding to the nearest one could already move a
// reading below its limit.

// A tick is 2^-24 degrees, which is the smallest step of a 16-bit float. So every 16-bit float is a
// whole number of ticks.
pub const ticks_per_degree = 1 << 24

const max_degrees = 65_504  // This is the largest finite 16-bit float.
pub const max_ticks = max_degrees * ticks_per_degree

pub type Temperature = Int where -max_ticks <= it <= max_ticks

// The nearest ticks on each side of a decimal number. They're equal if it falls on a tick.
pub data Bounds { below: Temperature, above: Temperature }

// A number just as it was written, which is `units` divided by `scale`.
pub spec data Number { units: Int, scale: Int }

// The number that the text spells, or none if it isn't a sign, digits, a point and more digits.
// Any of those may be left out, as long as there's a digit.
pub spec fn exact_value(text: [u8]) -> Number? {
  claim if result is some(number) { number.scale >= 1 }

  sign = if text.starts_with("-") { -1 } else { 1 }
  rest = text[Int(text.starts_with("-") or text.starts_with("+"))..]
  point = rest.find('.') else rest.size
  (whole, fraction) = (rest[..point], rest[min(point + 1, rest.size)..])
  if whole.size + fraction.size == 0 or not (are_digits(whole) and are_digits(fraction)) {
    return none
  }

  scale = scale_of(fraction)
  Number { units: sign * (value_of_digits(whole, 10) * scale + number_of(fraction)), scale }
}

pub spec fn Number.is_in_range(self) -> Bool { @units.abs() <= 65_504 * @scale }

pub spec fn Number.is_above(self, other: Number) -> Bool {
  @units * other.scale > other.units * @scale
}

pub spec fn Number.is_at_most(self, ticks: Int) -> Bool {
  @units * ticks_per_degree <= ticks * @scale
}

pub spec fn Number.is_at_least(self, ticks: Int) -> Bool {
  @units * ticks_per_degree >= ticks * @scale
}

// Whether these are the nearest ticks on each side of the number.
pub spec fn Bounds.enclose(self, number: Number) -> Bool {
  number.is_at_least(@below)
    and not number.is_at_least(@below + 1)
    and number.is_at_most(@above)
    and not number.is_at_most(@above - 1)
}

// Reads a number such as -3.25, with any number of places. Returns none if the text is anything
// else, or is beyond the range of a 16-bit float.
pub fn parse(text: [u8]) -> Bounds? {
  claim (result is not none) == (exact_value(text) is some(number) and number.is_in_range())
  claim if result is some(bounds) { exact_value(text) is some(number) and bounds.enclose(number) }

  is_negative = text.first() == '-'
  unsigned = if is_negative or text.first() == '+' { text[1..] } else { text }
  (whole, after_point) = unsigned.cut('.')
  fraction = after_point else ""
  if whole.is_empty() and fraction.is_empty() { return none }
  degrees = if whole.is_empty() { 0 } else { try whole.parse_digits(10) }
  if not 0 <= degrees <= max_degrees { return none }

  size = try bounds_of(Int(degrees), fraction)
  if is_negative { Bounds { below: -size.above, above: -size.below } } else { size }
}

// Returns the bounds of the number that has `degrees` before its point, and `fraction` after it.
fn bounds_of(degrees: Int, fraction: [u8]) -> Bounds? {
  require 0 <= degrees <= max_degrees

  // With both sides multiplied by a power of ten, `exact` is the number in ticks.
  spec scale = scale_of(fraction)
  spec exact = (degrees * scale + number_of(fraction)) * ticks_per_degree
  claim (result is not none) == (are_digits(fraction) and exact <= max_ticks * scale)
  claim if result is some(bounds) {
    bounds.below * scale <= exact < (bounds.below + 1) * scale
      and (bounds.above - 1) * scale < exact <= bounds.above * scale
  }

  // This is long division from the last digit, so any number of digits takes only one word.
  var ticks = 0, is_exact = true
  for at, digit in reverse fraction {
    spec done = fraction[at..]
    spec remainder = number_of(done) * ticks_per_degree - ticks * scale_of(done)

    invariant are_digits(done)
    invariant 0 <= remainder < scale_of(done) and is_exact == (remainder == 0)

    if not digit.is_digit() { return none }
    tenfold = Int(digit - '0') * ticks_per_degree + ticks
    ticks = tenfold / 10
    is_exact = is_exact and tenfold % 10 == 0
  }

  below = degrees * ticks_per_degree + ticks
  above = try Temperature.of(if is_exact { below } else { below + 1 })
  Bounds { below, above }
}

spec fn are_digits(text: [u8]) -> Bool {
  every byte in text { '0' <= byte <= '9' }
}

// Ten to the power of the number of digits.
spec fn scale_of(digits: [u8]) -> Int {
  claim result >= 1

  if digits.is_empty() { 1 } else { 10 * scale_of(digits[1..]) }
}

// The whole number that the digits spell.
spec fn number_of(digits: [u8]) -> Int {
  claim if are_digits(digits) { 0 <= result < scale_of(digits) }

  first = digits.first() else return 0
  (Int(first) - Int('0')) * scale_of(digits[1..]) + number_of(digits[1..])
}

// Writes every digit of the temperature.
pub fn exact_text(temperature: Temperature) -> Text {
  var text = if temperature < 0 { "-" } else { "" }
  text.add_int(temperature.abs() / ticks_per_degree)
  var rest = temperature.abs() % ticks_per_degree
  if rest > 0 { text.push('.') }
  while rest > 0 {
    text.add_int(rest * 10 / ticks_per_degree)
    rest = rest * 10 % ticks_per_degree
  }

  text
}

// Writes the shortest number that has this as the tick below it. For a limit that was given to at
// most seven places, that's the number that was given.
pub fn limit_text(limit: Temperature) -> Text {
  degrees = limit.floor_div(ticks_per_degree)
  ticks = limit.floor_mod(ticks_per_degree)

  // The eighth place is finer than a tick, so the loop ends there at the latest.
  for places in 0..=8 {
    scale = 10.pow(places)
    fraction = (ticks * scale).ceil_div(ticks_per_degree)
    if fraction * ticks_per_degree / scale == ticks {
      return decimal_text(degrees * scale + fraction, places)
    }
  }

  panic("eight places can name any tick")
}

fn decimal_text(units: Int, places: Int) -> Text {
  if places == 0 { return "{units}" }
  sign = if units < 0 { "-" } else { "" }
  scale = 10.pow(places)
  "{sign}{units.abs() / scale}.{(units.abs() % scale).zero_pad(places)}"
}
