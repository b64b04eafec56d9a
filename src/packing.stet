// Rounds temperatures upward into 16-bit floats, and writes those as bytes.
import half { F16, F16Pair }
import ./temperature { Temperature, max_ticks, ticks_per_degree }

const sign_bit: u16 = 0x8000
const largest_size: u16 = 0x7bff  // The bits above this are an infinity or a NaN.

// A finite 16-bit float.
pub type Packed = F16 where (it.bits() & ~sign_bit) <= largest_size

// Returns the lowest 16-bit float that isn't below the temperature.
pub fn round_up(temperature: Temperature) -> Packed {
  // It never decodes to less than the temperature, and the float one step down does.
  claim value_of(result) >= temperature
  claim if step_down(result) is some(lower) { value_of(lower) < temperature }

  // This guess is the answer or is one step short of it. The loops don't rely on that, so
  // neither do the claims.
  var packed: Packed = F16.from_f32(F32(temperature) / F32(ticks_per_degree))
  while decode(packed) < temperature {
    packed = step_up(packed) else panic("no temperature is above the largest float")
  }

  while step_down(packed) is some(lower) and decode(lower) >= temperature { packed = lower }
  packed
}

// Returns the float's exact value.
pub fn decode(packed: Packed) -> Temperature {
  claim result == value_of(packed)

  to_ticks(packed) else panic("a finite 16-bit float is a temperature")
}

// What `decode` returns, for claims, which can't rely on a call that might panic. The prover can't
// follow `half`'s conversion, so a test checks it on every float, and shows that it's never none.
pub spec fn value_of(packed: Packed) -> Int { to_ticks(packed) else 0 }

fn to_ticks(packed: Packed) -> Temperature? {
  (F64(packed.to_f32()) * F64(ticks_per_degree)).to_int(-max_ticks, max_ticks)
}

// Returns the next float above this one, or none for the largest.
fn step_up(packed: Packed) -> Packed? {
  bits = packed.bits()
  if bits == sign_bit { return F16.from_bits(1) }
  Packed.of(F16.from_bits(if bits < sign_bit { bits + 1 } else { bits - 1 }))
}

// Returns the next float below this one, or none for the lowest.
pub fn step_down(packed: Packed) -> Packed? {
  bits = packed.bits()
  if bits == 0 { return F16.from_bits(sign_bit + 1) }
  Packed.of(F16.from_bits(if bits < sign_bit { bits - 1 } else { bits + 1 }))
}

// The records of these readings, which are two bytes each, low byte first.
pub spec fn records_of(readings: [Packed]) -> List<u8> {
  claim result.size == 2 * readings.size
  claim every i, reading in readings { result[2 * i] + 256 * result[2 * i + 1] == reading.bits() }

  last = readings.last() else return []
  records_of(readings[..readings.size - 1]) + [u8(last.bits() % 256), u8(last.bits() / 256)]
}

// Appends two bytes for each reading, low byte first. This is the plain version of `put_in_pairs`.
pub fn put_one_by_one(edit out: List<u8>, readings: [Packed]) {
  for reading in readings { out.put_le16(reading.bits()) }
}

// Writes two readings with each 32-bit store.
pub fn put_in_pairs(edit out: List<u8>, readings: [Packed]) {
  claim same as put_one_by_one
  claim out == old out + records_of(readings)

  var at: Size = 0
  while at + 1 < readings.size {
    invariant out == put_one_by_one.after(at).out
    invariant out == old out + records_of(readings[..at])

    out.put_le32(F16Pair.of(readings[at], readings[at + 1]).bits())
    at += 2
  }

  if at < readings.size { out.put_le16(readings[at].bits()) }
}

// Reads what `put_in_pairs` wrote. Returns none if the bytes hold an infinity or a NaN.
pub fn read_all(bytes: [u8]) -> List<Packed>? {
  require bytes.size % 2 == 0
  claim if result is some(readings) { records_of(readings) == bytes }
  claim every written: List<Packed> {
    if bytes == records_of(written) { result == written }
  }

  var readings = List<Packed>()
  readings.reserve(bytes.size / 2)
  for i in 0..bytes.size / 2 {
    readings.push(try Packed.of(F16.from_bits(bytes.load_le16(2 * i))))
  }

  readings
}
